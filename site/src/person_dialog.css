.details { gap: 0.4rem }
.details > * { margin-block: 0 }
.details > h3 { margin-top: 0.9rem }
