.title { flex: 1 1 16rem; display: grid; gap: 0.4rem }
h2 { font-size: 1.2rem; overflow-wrap: anywhere }
h2 a { color: inherit }
.sides { display: grid; grid-template-columns: repeat(auto-fit, minmax(min(20rem, 100%), 1fr)); gap: 1rem 2.5rem }
.sides > div { display: grid; gap: 0.5rem; align-content: start }
.gaps { padding: 0; margin: 0; list-style: none }
.gaps li { display: flex; justify-content: space-between; align-items: center; gap: 1rem; margin: 0; padding-block: 0.5rem }
.gaps li + li { border-top: 1px solid var(--border) }
