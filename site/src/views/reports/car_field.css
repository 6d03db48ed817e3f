input { width: 100%; min-width: 4rem; height: 1.9rem; font-size: inherit; }
.time { width: calc(8ch + 1.6rem); }

/* The field that has the focus stays clear of the table's headings. */
input { scroll-margin-block: 5rem; }

@media (width < 36rem) {
  input { padding-inline: 0.2rem; }
  .time { width: calc(8ch + 0.6rem); }
}

/* A field would cut a long name short on paper, so its text is printed in its place. */
span { white-space: normal; overflow-wrap: anywhere; }

@media print {
  input { display: none; }
}

@media screen {
  span { display: none; }
}
