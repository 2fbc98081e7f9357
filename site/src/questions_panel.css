.questions { max-width: 48rem }
.question, .answer { white-space: pre-line; overflow-wrap: anywhere; font-size: 1rem; color: var(--foreground) }
.question { font-weight: 600 }
.answer { margin: 0; padding-inline-start: 0.75rem; border-inline-start: 3px solid var(--border) }
.shared-answers, .shared-answers > div { display: grid; grid-template-columns: minmax(0, 1fr); gap: 0.4rem; margin: 0 }
.shared-answers { gap: 1.1rem }
.mark { display: flex; width: fit-content; margin-block-end: 0.25rem }
.more { width: fit-content; padding-block: 0.6rem }
form { max-width: none }
.ask { display: inline-flex; align-items: center; gap: 0.4rem; padding-block: 0.3rem }
