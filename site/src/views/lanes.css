/* A faster zone is a deeper green. */
.zone {
  position: absolute;
  inset-block: 0.3rem;
  display: flex;
  align-items: center;
  justify-content: center;
  flex-wrap: wrap;
  gap: 0;
  overflow: clip;
  border-radius: 0.3rem;
  box-shadow: inset 0 0 0 1px var(--card);
  background: color-mix(in oklab, #0f3d2b clamp(0%, (var(--speed) - 30) * 4%, 100%), #477f5c);
  color: var(--cream);
}

/* This fills the first line's height, so a label that doesn't fit wraps out of sight whole. */
.zone::before { content: ""; height: 100%; }

/* A label stays in view while any of its zone is. */
.speed { position: sticky; inset-inline: calc(var(--lane-title) + 0.5rem) 0.5rem; display: grid; line-height: 1; text-align: center; }
.speed b { font-size: 1rem; }
.speed small { color: inherit; font-size: 0.65rem; line-height: 1.1; }

.zone.limit { inset-block: 0.2rem; background: var(--sand); }

.zone.limit b {
  display: grid;
  flex: none;
  place-content: center;
  width: 1.7rem;
  height: 1.7rem;
  border: 3px solid #c3362b;
  border-radius: 50%;
  background: white;
  color: #1d1a15;
  font-size: 0.68rem;
}

/* lanes.stet chooses each marker's row by its width, so it has these sizes too, and the tag's. */
.marker {
  position: relative;
  grid-column: 1;
  place-self: center start;
  z-index: 2;
  display: flex;
  align-items: center;
  translate: -50%;
  padding: 0.2rem 0.45rem;
  border: 1px solid;
  border-radius: 0.3rem;
  background: var(--card);
  font-size: 0.75rem;
  line-height: 1.2;
  white-space: nowrap;
}

.checkpoint, .finish { flex-direction: column; gap: 0; }
.checkpoint { border-color: #9a7420; background: #f6d777; color: #2c2208; }
.finish { left: 100%; background: var(--foreground); color: var(--card); }
.stop { gap: 0.2rem; border-radius: 1rem; color: var(--pause); font-weight: 600; }
.stop.delay { color: var(--crew); }

.zone[aria-pressed="true"] { box-shadow: inset 0 0 0 3px #e9ae2b; }
.marker[aria-pressed="true"] { z-index: 3; box-shadow: 0 0 0 2px var(--card), 0 0 0 4px #e9ae2b; }

.grip { position: absolute; inset-block: 0; z-index: 2; width: 1.25rem; translate: -50%; }

.grip::before {
  content: "";
  position: absolute;
  inset: 24% 0.37rem;
  border: 1px solid #6f5a26;
  border-radius: 3px;
  background: linear-gradient(90deg, #fbeab9, var(--brass));
}

.grip:is(:hover, [aria-pressed="true"])::before { inset: 10% 0.3rem; }

.shift {
  position: absolute;
  top: -0.65rem;
  left: 50%;
  translate: -50%;
  padding-inline: 0.3rem;
  border-radius: 1rem;
  background: #2c5a8c;
  color: white;
  font-size: 0.65rem;
  font-style: normal;
  font-weight: 700;
}
