/* The tabs and the report's tools share the first line, if there's room. */
.tables {
  --line-gap: 0.6rem;
  display: flex;
  flex-wrap: wrap;
  align-items: center;
  justify-content: space-between;
  gap: var(--line-gap);
  padding: 0.7rem 1.1rem 1.1rem;
}

.tables :global([role=tablist]) { flex-wrap: wrap; row-gap: 0; }

@media (width < 36rem) {
  .tables { padding-inline: 0.6rem; }
}

@media print {
  .tables { display: block; padding: 0; border: 0; box-shadow: none; }
}
