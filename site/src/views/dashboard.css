.dashboard {
  display: flex;
  flex-wrap: wrap;
  align-items: center;
  justify-content: center;
  gap: 0.75rem 1.75rem;
  padding: 0.7rem 1.1rem;
  border-radius: 0.75rem;
  background: linear-gradient(#1a4935, #0f3123);
  box-shadow: inset 0 0 0 3px #123a29, inset 0 0 0 4px rgb(210 172 90 / 55%);
  color: var(--cream);
}

.transport { display: flex; flex: 1 1 22rem; align-items: center; gap: 0.75rem; }
select { flex: none; width: auto; border-color: #5f8270; background-color: #0f3123; color: inherit; }

.play {
  flex: none;
  width: 3.1rem;
  height: 3.1rem;
  padding: 0;
  border: 0;
  border-radius: 50%;
  background: radial-gradient(circle at 35% 30%, #f5dc9b, #c39a40);
  color: #10281d;
}

.play:hover { filter: brightness(1.1); }
.play :global(svg) { width: 1.3rem; height: 1.3rem; fill: currentColor; }

.scrubbers { display: grid; flex: 1; gap: 0.15rem; }
label { display: flex; align-items: center; justify-content: space-between; }
input { --primary: var(--brass); --ring: var(--brass); width: calc(100% - 4.8rem); }

label, dt {
  color: #e2cd98;
  font-size: 0.68rem;
  font-weight: 600;
  letter-spacing: 0.08em;
  text-transform: uppercase;
}

.instruments { display: flex; flex-wrap: wrap; justify-content: center; gap: 0.5rem 1.1rem; margin: 0; }
.instruments > div { display: grid; align-content: start; justify-items: center; gap: 0.15rem; }
dd { display: flex; align-items: center; height: 2.2rem; margin: 0; font-size: 1.45rem; font-weight: 700; }

dd.cancelled { max-width: 6rem; height: auto; font-size: 0.68rem; font-weight: 400; text-align: center; }

/* This keeps room for the day, so that the sliders don't shift under a hand at midnight. */
.overnight { justify-content: center; min-width: 12ch; }

.verdict { display: flex; align-items: center; gap: 0.9rem; }
.verdict p { display: grid; width: 9.5rem; margin: 0; font-size: 0.8rem; }
.verdict b { font: 700 1.5rem/1.2 var(--font-heading); }

@media (width < 72rem) {
  .transport { flex-basis: 100%; }
}

@media (width < 36rem) {
  .dashboard { gap: 0.4rem 0.7rem; padding-inline: 0.8rem; }
  .transport { display: contents; }
  .scrubbers { flex-basis: 100%; order: 1; }
  .instruments { order: 2; justify-content: space-between; width: 100%; column-gap: 0.3rem; }
  dt { font-size: 0.6rem; }
  dd { font-size: 1.05rem; }
  .verdict p { width: 9rem; }
}
