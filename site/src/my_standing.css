.my-standing {
  display: flex; flex-wrap: wrap; align-items: center; gap: 1rem;
  border-inline-start: 6px solid var(--tone);
}
.my-standing > div { flex: 1 1 18rem; display: grid; gap: 0.3rem; min-width: 0 }
h2 { font-size: 1.15rem }
.button { min-height: 3rem; padding-inline: 1.25rem }

@media (max-width: 40rem) {
  .button { flex-grow: 1 }
}
