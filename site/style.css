@import "stet/look";

@palette { color: #17553b; gray: warm }

/* Racing green, brass and the paper of an old road book. The trial crew is always red. */
:root {
  --background: light-dark(#f6f0e1, #151713);
  --card: light-dark(#fffcf4, #1e211c);
  --sand: light-dark(#efe7d2, #30332a);
  --cream: #f8f1dc;
  --brass: #d2ac5a;
  --ideal: light-dark(#17553b, #7cc79c);
  --crew: light-dark(#b92f24, #ff8a7a);
  --pause: light-dark(#2c5a8c, #93bdeb);
  --tarmac: light-dark(#8d8678, #55524a);
  --sky: light-dark(#bcd9dc, #1c2b3d);
  --horizon: light-dark(#fbeecb, #6b5648);
  --font-heading: "Iowan Old Style", "Palatino Linotype", Palatino, Georgia, "Liberation Serif", serif;
  --radius: 0.4rem;
  --spacing: 3.5px;

  /* Every lane leaves the same room at its ends, so that their distances line up. */
  --lane-title: 8.75rem;
  --lane-margin: 2.25rem;
}

main {
  display: grid;
  grid-template-columns: minmax(0, 1fr);
  gap: 0.9rem;
  max-width: 100rem;
  margin-inline: auto;
  padding: 0.9rem 1.25rem 3rem;
  font-variant-numeric: tabular-nums;
}

h2 { font-family: var(--font-heading); }

.alert { margin: 0; }
.unread { display: flex; flex-wrap: wrap; align-items: center; gap: 0.4rem 0.6rem; }
.unread p { flex: 1 1 20rem; margin: 0; }

.panel {
  border: 1px solid var(--border);
  border-radius: 0.75rem;
  background: var(--card);
  box-shadow: 0 1px 3px rgb(60 45 10 / 8%);
}

.lane {
  display: grid;
  grid-template-columns: var(--lane-title) 1fr;
  border-top: 1px solid var(--border);
}

.lane-title {
  position: sticky;
  left: 0;
  z-index: 4;
  display: flex;
  align-items: center;
  justify-content: space-between;
  padding-inline: 0.75rem 0.25rem;
  border-right: 1px solid var(--border);
  background: var(--card);
  font-size: 0.78rem;
  font-weight: 600;
}

.lane-body {
  position: relative;
  height: var(--lane-height, 2.3rem);
  margin-inline: var(--lane-margin);
}

.workbench { display: grid; grid-template-columns: minmax(0, 1fr) 17.5rem; gap: 0.9rem; }
.sidebar { display: grid; grid-template-rows: minmax(12rem, 1fr); gap: 0.6rem; }

@media (width < 70rem) {
  .workbench { grid-template-columns: minmax(0, 1fr); }
  .sidebar { grid-template: none / repeat(auto-fit, minmax(15rem, 1fr)); }
}

.settings { display: grid; align-content: start; gap: 0.5rem; padding: 0.7rem 0.9rem 0.85rem; }
.settings > header { display: flex; align-items: center; justify-content: space-between; }
.settings h2 { margin: 0; font-size: 1.15rem; }
.settings h2::first-letter { text-transform: uppercase; }
.settings :is(p, label) { margin: 0; font-size: 0.8rem; }

.fields { display: grid; grid-template-columns: repeat(2, minmax(0, 1fr)); gap: 0.45rem 0.6rem; }
.fields.thirds { grid-template-columns: repeat(3, minmax(0, 1fr)); }
.fields label { row-gap: 0.15rem; }
.fields .whole { grid-column: 1 / -1; }
input:invalid { border-color: var(--destructive); }

@media (width < 36rem) {
  :root { --lane-title: 7rem; }
  main { padding-inline: 0.5rem; }
  .lane-title { padding-inline: 0.4rem 0; font-size: 0.7rem; }
}

@media print {
  :root { --background: white; --card: white; }
  main { display: block; padding: 0; }
  .screen-only { display: none !important; }

  /* The masthead gives the ideal time at the finish, which a marshal's sheet mustn't. */
  main:has(.marshals) > :not(.tables) { display: none !important; }
}
