.masthead { display: flex; flex-wrap: wrap; align-items: center; gap: 0 1.25rem; }
.title { flex: 1 1 16rem; min-width: 0; }
.summary { margin: 0 auto 0 0; }
.row { --gap: 0.2rem; }

h1 {
  margin: 0;
  color: var(--crew);
  font: 700 0.7rem/1.4 var(--font-sans);
  letter-spacing: 0.16em;
  text-transform: uppercase;
}

input, .printed-name { font: 700 1.75rem/1.25 var(--font-heading); }

input {
  width: 100%;
  height: auto;
  margin-left: -0.35rem;
  padding: 0 0.3rem;
  background: none;
  box-shadow: none;
  text-overflow: ellipsis;
}

input:not(:hover, :focus) { border-color: transparent; }

/* A field has one line, so on paper it would cut a long name short. */
.printed-name { margin: 0; overflow-wrap: anywhere; }

@media print {
  h1 { font-size: 9pt; }
}

@media screen {
  .printed-name { display: none; }
}
