.planner { display: grid; gap: 1rem 2rem; align-items: start }

@media (min-width: 52rem) {
  .planner { grid-template-columns: 21rem minmax(0, 1fr) }
}

/* The answer is written on a clapperboard. */
.slate { display: grid; gap: 0.25rem; padding: 0 1.5rem 1.25rem; border-radius: var(--radius); overflow: hidden; background: #26202a; color: #f7f2ea; print-color-adjust: exact }
.slate::before { content: ""; height: 1.1rem; margin: 0 -1.5rem 0.9rem; background: repeating-linear-gradient(115deg, #e9e1d4 0 1.6rem, #151218 1.6rem 3.2rem) }
.slate p { margin: 0 }
.caption { color: #f0a9cf; font-size: 0.8rem; font-weight: 600; letter-spacing: 0.04em }
.answer { font: 700 clamp(2rem, 5vw, 2.9rem) / 1.1 var(--font-heading) }
.performers { display: flex; flex-wrap: wrap; gap: 0.4rem 1rem; margin: 0.6rem 0; padding: 0; list-style: none }
.limit { color: #c4bbc8; font-size: 0.85rem }
.trade-offs { display: grid; grid-template-columns: repeat(auto-fill, minmax(9rem, 1fr)); gap: 0.5rem }
.trade-offs button { display: grid; gap: 0; width: auto; padding: 0.5rem 0.75rem; border: 1px solid var(--border); border-radius: var(--radius); text-align: start }
.trade-offs button:hover { border-color: var(--ring) }
.trade-offs button[aria-pressed=true] { border-color: var(--ring); background: var(--selected) }
.trade-offs small { color: var(--muted-foreground) }
