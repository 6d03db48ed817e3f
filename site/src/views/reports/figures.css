/* Tables stand side by side only if each has the width that it needs. That's reckoned from all of
   its text, since only the rows in view are drawn. */
article {
  --needed: calc(var(--characters) * 1ch + var(--columns) * 1.6rem);
  display: block;
  flex: 1 1 max(34rem, var(--needed));
  min-width: 0;
  max-width: max(50rem, var(--needed));
  margin-inline: auto;
}

h2 { margin: 0; font-size: 1.35rem; overflow-wrap: anywhere; }
p { margin: 0.15rem 0 0.7rem; font-size: 0.85rem; }

/* The columns take just the width that their figures need. */
.figures :global(table) { min-width: 0 !important; table-layout: auto; }
.figures :global(:is(th, td)) { min-width: 0; }

.figures, .figures :global(th) { background: var(--card); }
.figures :global(tr:not(:hover)) { --row-background: var(--card); }

.cars { flex: 1 1 34rem; max-width: 50rem; }

/* A marshal's sheet has two ruled columns to write in. */
.marshals .figures :global(:is(th, td):first-child) { width: 3rem; }
.marshals .figures :global(:is(th, td):nth-child(n + 3)) { width: 28%; border-left: 1px solid var(--border); }

/* The results have many narrow columns. */
.results .figures :global(:is(th, th *)) { white-space: normal; }

@media (width < 36rem) {
  .figures :global(:is(th, td)) { padding-inline: 0.2rem; font-size: 0.72rem; }
}

@media screen {
  .figures { max-height: 38rem; }
  .results .figures :global(:is(th, td)) { padding-inline: 0.35rem; }
  .cars .figures :global(td) { padding-block: 0.15rem; }
}

@media print {
  /* Paper can't be scrolled, so nothing may reach past its edge. */
  .figures { margin-inline: 0; padding-inline: 0; }
  .figures :global(td.wrap) { min-width: 2.75rem; overflow-wrap: anywhere; }

  /* A sheet of A4 holds over 45 rows. */
  .figures :global(:is(th, td)) { height: auto; padding: 1pt 0; font-size: 9pt; line-height: 11pt; }
  .figures :global(:is(th, td):not(:first-child)) { padding-left: 5pt; }

  /* The headings wrap before a crew's name does. */
  .results .figures :global(td.wrap) { width: 30%; }

  /* A timetable has this many columns. In a wide font, a day may have to go under its time. */
  .figures :global(tr:has(> :nth-child(8)) td) { white-space: normal; }

  .figures :global([type=checkbox]) { display: block; width: 9pt; height: 9pt; margin: 0; }

  .marshals .figures { --border: #999; }
  .marshals .figures :global(td) { height: 7.5mm; font-size: 11pt; line-height: 13pt; }
  .marshals .figures :global(th) { padding-right: 5pt; }
  .marshals + .marshals { margin-top: 0; break-before: page; }

  article + article { margin-top: 2rem; }
  h2, p { break-after: avoid; }
}
