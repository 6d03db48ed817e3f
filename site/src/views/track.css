.track { overflow: hidden; }
.scroller { overflow-x: auto; }
.lanes { position: relative; width: calc(max(100%, 46rem) * var(--zoom)); overflow: clip; user-select: none; }

.ruler { --lane-height: 1.75rem; }
.checkpoints { --lane-height: 3.1rem; }
.averages { --lane-height: 3rem; }
.pauses, .delays { --lane-height: 2.3rem; }

/* A lane of markers has as many rows as they need. */
:is(.checkpoints, .pauses, .delays) .lane-body {
  display: grid;
  grid-template: var(--lane-height) / 100%;
  grid-auto-rows: var(--lane-height);
  height: auto;
}

.tick {
  position: absolute;
  top: 0;
  padding-top: 0.45rem;
  translate: -50%;
  background: linear-gradient(currentColor 0 0) top / 1px 0.35rem no-repeat;
  color: var(--muted-foreground);
  font-size: 0.7rem;
}

.ruler .lane-body { cursor: ew-resize; touch-action: pan-y; }

.overlay {
  position: absolute;
  inset: 7rem var(--lane-margin) 0 calc(var(--lane-title) + var(--lane-margin));
  pointer-events: none;
}

.guide, .playhead { position: absolute; inset-block: 0; }
.guide { border-left: 1px dashed color-mix(in srgb, var(--brass) 80%, transparent); }
.playhead { z-index: 1; margin-left: -1px; border-left: 2px solid var(--crew); }

.playhead::before {
  content: "";
  position: absolute;
  left: -7px;
  border: 6px solid transparent;
  border-top: 8px solid var(--crew);
}
