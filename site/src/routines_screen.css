.routines { display: grid; grid-template-columns: repeat(auto-fill, minmax(min(100%, 24rem), 1fr)); gap: 1rem; padding: 0; list-style: none }
.routine { position: relative; margin: 0 }
.routine:hover { border-color: var(--ring) }
.routine h2 a { color: inherit; text-decoration: none }

/* The title's link covers the whole card. */
.routine h2 a::after { content: ""; position: absolute; inset: 0; z-index: 1 }
