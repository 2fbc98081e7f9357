.briefing-cards {
  display: grid; grid-template-columns: repeat(auto-fit, minmax(min(21rem, 100%), 1fr));
  gap: 1rem; padding: 0; list-style: none;
}
.briefing-card { position: relative; display: flex; flex-direction: column; gap: 0.75rem; margin: 0 }
.briefing-card:hover { border-color: var(--primary) }
h2 { font-size: 1.2rem; overflow-wrap: anywhere }
h2 a { color: inherit; text-decoration: none }

/* The title's link covers the whole card. */
h2 a::after { content: ""; position: absolute; inset: 0 }
.briefing-card .mine { margin-top: auto; padding-top: 0.75rem; border-top: 1px solid var(--border); font-weight: 500 }
.news { position: relative; display: flex; align-items: center; gap: 0.4rem; align-self: start; font-weight: 600 }
.unanswered b { overflow-wrap: anywhere }
.unanswered .news { flex: none; align-self: center }
