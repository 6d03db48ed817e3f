.totals { flex-basis: 100%; margin: 0; font-size: 1rem; font-weight: 600; }

@media print {
  .totals { margin-bottom: 1rem; break-after: avoid; }
}
