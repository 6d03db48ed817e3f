aside { flex: 0 1 17rem; gap: 0.9rem; padding: 0; }
textarea { min-height: 8rem; max-height: 22rem; }
.crew { white-space: normal; overflow-wrap: anywhere; }

/* These keep their room while they're empty, so that the fields don't shift as times come in. */
.error, .points { display: inline-block; min-width: 9ch; }
