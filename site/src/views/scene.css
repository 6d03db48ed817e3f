.scene {
  --lane-height: 7rem;
  --road: 2.5rem;
  position: relative;
  border-top: 0;
  background:
    repeating-linear-gradient(90deg, #f3ead0aa 0 14px, transparent 0 30px) 0 calc(100% - 1.2rem) / 100% 1.5px no-repeat,
    linear-gradient(var(--tarmac) 0 0) bottom / 100% var(--road) no-repeat,
    linear-gradient(var(--sky), var(--horizon) 60%);
}

.lane-body { grid-column: 2; }

.landscapes { position: absolute; display: flex; width: 100%; height: calc(100% - var(--road)); }
.landscapes svg { flex: 1; min-width: 0; height: 100%; }
.peaks { fill: light-dark(#a6bcba, #36434d); }
.hills { fill: light-dark(#98b283, #33473a); }
.meadow { fill: light-dark(#b5c27f, #43553a); }
.fir { fill: light-dark(#557c5b, #1f3226); }

.post { position: absolute; bottom: var(--road); height: 2.3rem; margin-left: -1px; border-left: 2px solid #4b3d27; }

.post::before {
  content: "";
  position: absolute;
  top: -0.5rem;
  left: calc(-0.5rem - 1px);
  width: 1rem;
  height: 1rem;
  border: 2px solid #4b3d27;
  border-radius: 50%;
  background: #f6d777;
}

.post.finish::before {
  left: -2px;
  width: 1.5rem;
  border-width: 1px;
  border-radius: 0;
  background: repeating-conic-gradient(#1b1a17 0 25%, white 0 50%) 0 0 / 0.55rem 0.58rem;
}

.car { position: absolute; width: 3.3rem; translate: -100%; }
.car svg { display: block; width: 100%; }
.car text { fill: #1b1a17; font-weight: 700; text-anchor: middle; }
.ideal { bottom: 1.55rem; }
.trial { bottom: 0.2rem; }

.excuse {
  position: absolute;
  bottom: 3.1rem;
  left: 1rem;
  max-width: 13rem;
  overflow: hidden;
  padding: 0.15rem 0.55rem;
  border-radius: 0.7rem 0.7rem 0.7rem 0;
  background: white;
  box-shadow: 0 1px 3px #0005;
  color: #a82218;
  font-size: 0.75rem;
  font-weight: 600;
  text-overflow: ellipsis;
  white-space: nowrap;
}

.excuse.leftward { right: 2rem; left: auto; border-radius: 0.7rem 0.7rem 0; }
