.track { overflow: hidden; }
.scroller { overflow-x: auto; }
.lanes { position: relative; min-width: 46rem; overflow: clip; user-select: none; }

.ruler { --lane-height: 1.75rem; }
.checkpoints { --lane-height: 3.1rem; }
.averages { --lane-height: 3rem; }

.tick {
  position: absolute;
  top: 0;
  padding-top: 0.45rem;
  translate: -50%;
  background: linear-gradient(currentColor 0 0) top / 1px 0.35rem no-repeat;
  color: var(--muted-foreground);
  font-size: 0.7rem;
}
