.count-sheet { display: grid; gap: 1.1rem }
.count-sheet h3 { margin: 0 0 0.4rem; font: 600 0.9rem var(--font-sans) }
.phrases { display: grid; grid-template-columns: repeat(auto-fill, minmax(min(100%, 18rem), 1fr)); gap: 4px 1rem }
.phrase { display: grid; grid-template-columns: 1.75rem minmax(0, 1fr); gap: 0.25rem }
.beats { display: grid; gap: 2px }
