.casting { display: grid; grid-template-columns: minmax(0, 1fr) auto; align-items: end; gap: 0.5rem 0.75rem; max-width: none }
.casting > button { align-self: end }
