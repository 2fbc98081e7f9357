.shared-answers, .shared-answers > div { display: grid; grid-template-columns: minmax(0, 1fr); gap: 0.4rem; margin: 0 }
.shared-answers { gap: 1.1rem }
.mark { display: flex; width: fit-content; margin-block-end: 0.25rem }
.more { width: fit-content; padding-block: 0.6rem }
