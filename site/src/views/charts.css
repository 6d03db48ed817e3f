.speeds { --lane-height: 7rem; }
.lateness { --lane-height: 6rem; }

.lane-title { flex-direction: column; align-items: start; justify-content: center; }
small { display: flex; align-items: center; gap: 0.4rem; font-size: 0.7rem; font-weight: 400; }
small::before { content: ""; width: 1rem; border-top: var(--key); }
.key-limit { --key: 1px dashed var(--muted-foreground); }
.key-advice { --key: 4px solid var(--crew); }
.key-room { --key: 9px solid color-mix(in srgb, var(--ideal) 20%, transparent); }
.key-average { --key: 2px solid var(--ideal); }
.key-crew { --key: 2px solid var(--crew); }

svg { position: absolute; width: 100%; height: 100%; overflow: visible; }
polyline { fill: none; stroke-linejoin: round; vector-effect: non-scaling-stroke; }
.limit { stroke: var(--muted-foreground); stroke-dasharray: 4 3; }
.average { stroke: var(--ideal); stroke-width: 1.5; }
.advice { stroke: var(--crew); stroke-width: 4; }
.crew { stroke: var(--crew); stroke-width: 2; }
.room { fill: var(--ideal); opacity: 0.2; }
.too-fast { fill: #e58a00; opacity: 0.7; }
.gap { fill: var(--crew); opacity: 0.14; }

b { color: var(--crew); font-size: 0.72rem; line-height: 1.1rem; }

/* As in a zone, a label that doesn't fit wraps out of sight. */
.advised { position: absolute; display: flex; flex-wrap: wrap; justify-content: center; height: 1.1rem; overflow: hidden; }
.advised b { align-self: start; background: var(--card); line-height: 0.9rem; }
.advised::before { content: ""; height: 100%; }

.score {
  position: absolute;
  z-index: 2;
  width: 0.6rem;
  height: 0.6rem;
  translate: -50% 50%;
  border: 1.5px solid #4b3d27;
  border-radius: 50%;
  background: #f6d777;
}

/* No other dot may cover a figure. */
.score:has(b) { z-index: 3; }

.score b {
  position: absolute;
  bottom: 0.55rem;
  left: 50%;
  translate: -50%;
  padding-inline: 0.15rem;
  border-radius: 0.2rem;
  background: var(--card);
  color: var(--foreground);
  line-height: 1.1;
}
