aside { flex: 0 1 17rem; gap: 0.9rem; padding: 0; }
select { width: auto; max-width: 15rem; }
.crew { white-space: normal; overflow-wrap: anywhere; }

/* These keep their room while they're empty, so that the fields don't shift as times come in. */
.error, .points { display: inline-block; min-width: 9ch; }
