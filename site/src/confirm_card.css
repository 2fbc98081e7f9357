.confirm-card {
  display: flex; flex-wrap: wrap; align-items: center; gap: 1rem;
  border-color: #f0a814; border-inline-start-width: 6px;
  background: color-mix(in srgb, #f0a814 9%, var(--card));
}
.confirm-card > :global(svg) { width: 2rem; height: 2rem }
.confirm-card > div:first-of-type { flex: 1 1 18rem; display: grid; gap: 0.2rem }
h2 { font-size: 1.15rem; overflow-wrap: anywhere }
h2 a { color: inherit }

/* These are pressed on site, in gloves. */
button { min-height: 3rem; padding-inline: 1.25rem }

@media (max-width: 40rem) {
  .confirm-card > :global(svg) { display: none }
  .row, button { flex-grow: 1 }
}
