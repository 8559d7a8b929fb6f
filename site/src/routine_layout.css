.parts { display: flex; gap: 0.25rem; padding: 0.25rem; border-radius: 999px; background: var(--secondary); overflow-x: auto }
.parts a { padding: 0.4rem 0.9rem; border-radius: 999px; color: var(--muted-foreground); font-weight: 500; text-decoration: none; white-space: nowrap }
.parts a:hover { color: var(--foreground) }
.parts a[aria-current] { background: var(--background); color: var(--primary-text); box-shadow: 0 1px 2px rgb(0 0 0 / 15%) }
