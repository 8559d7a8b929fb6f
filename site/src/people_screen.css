.invitation { max-width: none }

@media (min-width: 48rem) {
  .invitation { display: grid; grid-template-columns: 1fr 1fr 11rem auto; gap: 0.5rem 0.75rem }
  .invitation > button { align-self: end }
  .invitation > small { grid-column: 1 / -1 }
}
