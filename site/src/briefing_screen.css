h1 { overflow-wrap: anywhere }
.overview { display: grid; grid-template-columns: minmax(0, 3fr) minmax(0, 2fr); gap: 1rem }
.overview > * { align-content: start }
.crew-tallies {
  display: grid; grid-template-columns: fit-content(45%) 1fr auto; gap: 0.5rem 0.75rem;
  align-items: center; padding: 1rem 0 0; border-top: 1px solid var(--border); font-size: 0.875rem;
}
.crew-tallies:empty { display: none }
.crew-tallies li { display: contents }

@media (max-width: 48rem) {
  .overview { grid-template-columns: minmax(0, 1fr) }
}
