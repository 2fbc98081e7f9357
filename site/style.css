@import "stet/look";

/* High-visibility orange, on the cool gray of galvanized tube. */
@palette { color: #d9480f; gray: cool }

.short-form { max-width: 28rem }

.sign-in { width: 100%; max-width: 26rem; margin-inline: auto }
.signed-out { visibility: hidden }
.sign-in-again { width: 26rem; border: 0; background: none; box-shadow: none }
.sign-in-again[open] { display: grid; gap: 1rem }
.sign-in-again > .row { order: -1 }
.sign-in-again::backdrop { background: var(--background) }

/* An avatar, a name and a line under it. */
.person { display: flex; align-items: center; gap: 0.75rem; min-width: 0 }
.person > div { min-width: 0; overflow-wrap: anywhere }
.person small { display: block; color: var(--muted-foreground) }
