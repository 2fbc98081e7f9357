.script { display: grid; gap: 0.7em; padding: 0; list-style: none; counter-reset: point; font-size: 1.05rem }
.script.large { font-size: 1.35rem; line-height: 1.4 }
li { display: flex; gap: 0.7em; margin: 0; overflow-wrap: anywhere }
li::before {
  counter-increment: point; content: counter(point); flex: none; min-width: 1em;
  font-weight: 800; color: var(--primary-text); font-variant-numeric: tabular-nums;
}
