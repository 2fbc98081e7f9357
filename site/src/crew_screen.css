.title { flex: 1 1 16rem; display: grid; gap: 0.4rem }
h2 { font-size: 1.2rem; overflow-wrap: anywhere }
h2 a { color: inherit }
.gaps { padding: 0; margin: 0; list-style: none }
.gaps li {
  display: grid; grid-template-columns: 15rem 8.5rem minmax(0, 1fr); gap: 0.5rem 1rem;
  align-items: center; justify-items: start; margin: 0; padding-block: 0.7rem;
}
.gaps li + li { border-top: 1px solid var(--border) }

@media (max-width: 48rem) {
  .gaps li { grid-template-columns: minmax(0, 1fr) auto }
  .remedy { grid-column: 1 / -1 }
}
