.tables { padding: 0.7rem 1.1rem 1.1rem; }
header { display: flex; flex-wrap: wrap; align-items: center; justify-content: space-between; gap: 0.6rem; }
select { width: auto; }

.sheets {
  display: grid;
  grid-template-columns: repeat(auto-fit, minmax(min(34rem, 100%), 1fr));
  gap: 1.5rem 2rem;
  padding-top: 1rem;
}

article { display: block; width: 100%; max-width: 50rem; margin-inline: auto; }
h2 { margin: 0; font-size: 1.35rem; }
p { margin: 0.15rem 0 0.7rem; font-size: 0.85rem; }

/* The columns take just the width that their figures need. */
.figures :global(table) { min-width: 0 !important; table-layout: auto; }
.figures :global(:is(th, td)) { min-width: 0; }

.figures, .figures :global(th) { background: var(--card); }
.figures :global(tr:not(:hover)) { --row-background: var(--card); }

@media (width < 36rem) {
  .tables { padding-inline: 0.6rem; }
  .figures :global(:is(th, td)) { padding-inline: 0.2rem; font-size: 0.72rem; }
}

@media screen {
  .figures { max-height: 38rem; }
}

@media print {
  .tables { padding: 0; border: 0; box-shadow: none; }
  .sheets { display: block; }

  /* Paper can't be scrolled, so nothing may reach past its edge. */
  .figures { margin-inline: 0; padding-inline: 0; }
  .figures :global(td.wrap) { min-width: 2.75rem; overflow-wrap: anywhere; }

  article + article { margin-top: 2rem; }
  h2, p { break-after: avoid; }
}
