/* The padding leaves room for the zoom buttons. */
.map { display: block; box-sizing: content-box; width: 100%; padding-bottom: 2.5rem }
.heading { fill: var(--muted-foreground); font-size: 12px; font-weight: 700; letter-spacing: 0.06em; text-transform: uppercase }
.limit { stroke: light-dark(#d12c2c, #f16a6a); stroke-width: 2; stroke-dasharray: 2 5; stroke-linecap: round }

.arrow { fill: none; stroke: light-dark(#94a0b2, #6b778a); stroke-width: 1.25; stroke-linejoin: round }
.arrow.branch { stroke: light-dark(#5b687c, #9aa6b8); stroke-width: 2.25 }
.arrow.waiting { stroke: #e09700; stroke-dasharray: 5 3 }
.arrow.lit { stroke: var(--primary); stroke-width: 3 }

.person-box { cursor: pointer; outline: none }
.face { fill: color-mix(in srgb, var(--tone) 9%, var(--card)); stroke: color-mix(in srgb, var(--tone) 55%, var(--card)) }
.uncovered .face { stroke: var(--tone); stroke-dasharray: 4 3 }
.lit .face, .person-box:focus-visible .face { stroke: var(--primary); stroke-width: 2 }
.edge { fill: var(--tone) }
.name { fill: var(--foreground); font-size: 14px; font-weight: 600 }
.note { fill: var(--muted-foreground); font-size: 11.5px }

.map-key { display: flex; flex-wrap: wrap; gap: 0.25rem 1.25rem; margin-top: 0.5rem; padding: 0; font-size: 0.8125rem; color: var(--muted-foreground) }
.map-key li { display: flex; align-items: center; gap: 0.5rem; margin-block: 0 }
.map-key svg { width: 32px; height: 8px }

/* A tree's rows are otherwise one line high, whatever is in them. */
.outline :global([role="treeitem"]) { height: auto }
.outline-row { display: flex; flex-wrap: wrap; align-items: center; gap: 0.2rem 0.5rem; min-width: 0; padding-block: 0.35rem; white-space: normal }
.outline-name { font-weight: 500 }
.untold { display: flex; flex-wrap: wrap; gap: 0.4rem }
.untold h3 { width: 100% }
