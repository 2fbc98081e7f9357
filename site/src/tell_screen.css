.talk { width: 100%; max-width: 48rem; margin-inline: auto }
h1 { overflow-wrap: anywhere }
.ticks { display: grid; grid-template-columns: repeat(auto-fill, minmax(min(19rem, 100%), 1fr)); gap: 0.5rem }

/* These are pressed on site, in gloves. */
.tick {
  display: flex; align-items: center; gap: 0.75rem; min-height: 3.25rem; padding: 0.5rem 0.75rem;
  border: 1px solid var(--border); border-radius: var(--radius); font-weight: 500;
}
.tick > span:first-of-type { flex: 1; overflow-wrap: anywhere }
.tick input { width: 1.35rem; height: 1.35rem; margin: 0 }
label.tick { cursor: pointer }
.tick:has(:checked) { border-color: var(--primary); background: color-mix(in srgb, var(--primary) 8%, transparent) }
.told { color: var(--muted-foreground); background: var(--muted); border-color: transparent }
footer button { min-height: 3rem; padding-inline: 1.25rem }

/* A refusal comes above the buttons, since a phone's bottom bar could hide it below them. */
footer { order: 1 }
