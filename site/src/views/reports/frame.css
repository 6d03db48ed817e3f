.row :global(select) { width: auto; }

/* This has a line to itself, straight under the tabs. */
.sheets {
  display: flex;
  flex-wrap: wrap;
  gap: 1.5rem 2rem;
  width: 100%;
  margin-top: calc(-1 * var(--line-gap));
  padding-top: 1rem;
}

@media print {
  .sheets { display: block; margin-top: 0; }
}
