form { max-width: none }
.ask { display: inline-flex; align-items: center; gap: 0.4rem; padding-block: 0.3rem }
