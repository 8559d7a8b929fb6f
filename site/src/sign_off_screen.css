.who-and-where { display: grid; gap: 1rem; align-items: start }

@media (min-width: 48rem) {
  .who-and-where { grid-template-columns: minmax(0, 1fr) 16rem }
}
