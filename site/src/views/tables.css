.tables { padding: 0.7rem 1.1rem 1.1rem; }
header { display: flex; flex-wrap: wrap; align-items: center; justify-content: space-between; gap: 0.6rem; }
header :global([role=tablist]) { flex-wrap: wrap; row-gap: 0; }
select { width: auto; }

.sheets { display: flex; flex-wrap: wrap; gap: 1.5rem 2rem; padding-top: 1rem; }

.totals { flex-basis: 100%; margin: 0; font-size: 1rem; font-weight: 600; }

@media (width < 36rem) {
  .tables { padding-inline: 0.6rem; }
}

@media print {
  .tables { padding: 0; border: 0; box-shadow: none; }
  .sheets { display: block; }
  .totals { margin-bottom: 1rem; break-after: avoid; }
}
