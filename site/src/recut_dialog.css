.segmented { justify-self: start; align-self: start }
[role=status]:empty { display: none }
.preview { padding: 1rem; border-radius: var(--radius); background: var(--secondary); --gap: 0.25rem }
.preview p { margin: 0 }
