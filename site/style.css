@import "stet/look";

/* High-visibility orange, on the cool gray of galvanized tube. */
@palette { color: #d9480f; gray: cool }

/* A name may be one word of 100 letters, and has to fit on a phone wherever it's shown. */
h1, h2, p, li, label, summary, small, .tag, .outline-row { overflow-wrap: anywhere }
.list .status { white-space: normal }

.short-form { max-width: 28rem }

/* A dialog that's opened from a table's cell would otherwise take on that cell's text. */
dialog { text-align: start; white-space: normal }

/* Hazard tape runs along the top of the page. */
body::before {
  content: ""; position: fixed; inset: 0 0 auto; z-index: 100; height: 4px;
  background: repeating-linear-gradient(-45deg, #f0a814 0 12px, #1e293b 12px 24px);
}

.problem { display: grid; justify-items: center; gap: 1rem; padding: 4rem 1rem; text-align: center }
.problem h1 { font-size: 1.35rem }
.entrance { padding-top: 10vh }
.sign-in { width: 100%; max-width: 26rem; margin-inline: auto }
.sign-in .emblem {
  width: 3.25rem; height: 3.25rem; padding: 0.6rem; border-radius: var(--radius);
  background: var(--primary); color: var(--primary-foreground);
}
.sign-in .primary { width: 100%; min-height: 2.75rem }
.signed-out { visibility: hidden }
.sign-in-again { width: 26rem; border: 0; background: none; box-shadow: none }
.sign-in-again[open] { display: grid; gap: 1rem }
.sign-in-again > .row { order: -1 }
.sign-in-again::backdrop { background: var(--background) }

/* An avatar, a name and a line under it. */
.person { display: flex; align-items: center; gap: 0.75rem; min-width: 0 }
.person > div { min-width: 0; overflow-wrap: anywhere }
.person small { display: block; color: var(--muted-foreground) }

/* Standings take their colors from scaffold tags: green is safe, amber is wait, and red is stop. */
.tone-source { --tone: light-dark(#1e293b, #e2e8f0) }
.tone-step-1 { --tone: light-dark(#14653a, #2f9e62) }
.tone-step-2 { --tone: light-dark(#2f9e62, #5cc98d) }
.tone-step-3 { --tone: light-dark(#84cc9f, #b1e8c7) }
.tone-waiting { --tone: #f0a814 }
.tone-cut-off { --tone: light-dark(#d12c2c, #f16a6a) }
.tone-untold { --tone: light-dark(#c3cad4, #566070) }

.tag, .tally-key li, .mine { display: inline-flex; align-items: center; gap: 0.45em }
.tag::before, .tally-key li::before, .mine::before {
  content: ""; flex: none; width: 0.7em; height: 0.7em; border-radius: 2px; background: var(--tone);
}
.tag {
  padding: 0.1rem 0.55rem; border-radius: 4px; font-size: 0.8125rem; font-weight: 600;
  white-space: nowrap; background: color-mix(in srgb, var(--tone) 18%, transparent);
}
.tag:has(small) { white-space: normal }
.tag small { flex: none; max-width: 40vw; font-size: inherit; font-weight: 400 }

.tally-bar { display: flex; gap: 2px; height: 0.75rem; border-radius: 3px; overflow: hidden }
.tally-bar:empty { background: var(--muted) }
.tally-bar span { flex-basis: 0; background: var(--tone) }
.tally-key {
  display: flex; flex-wrap: wrap; gap: 0.15rem 0.9rem; margin: 0; padding: 0;
  font-size: 0.8125rem; color: var(--muted-foreground);
}
.tally-key b, .figure b { color: var(--foreground) }
.figure { color: var(--muted-foreground) }
.figure b { font-size: 1.75rem; line-height: 1 }

/* Questions and their answers, wherever they're shown. */
.questions { max-width: 48rem }
.question, .answer { white-space: pre-line; overflow-wrap: anywhere; font-size: 1rem; color: var(--foreground) }
.question { font-weight: 600 }
.answer { margin: 0; padding-inline-start: 0.75rem; border-inline-start: 3px solid var(--border) }

.for-whom { font-weight: 500; overflow-wrap: anywhere }

.back { display: inline-flex; align-items: center; gap: 0.4rem; justify-self: start; text-decoration: none }
.eyebrow {
  color: var(--primary-text); font-size: 0.8125rem; font-weight: 700;
  letter-spacing: 0.06em; text-transform: uppercase;
}

.chain { display: flex; flex-wrap: wrap; gap: 0.25rem 0.5rem; padding: 0; list-style: none; font-weight: 600 }
.chain li { margin: 0 }
.chain li + li::before { content: "→"; margin-inline-end: 0.5rem; color: var(--muted-foreground) }

/* Cards space their contents with gaps. */
.card :is(h2, h3, p, ol), .list p { margin-block: 0 }
.alert { max-width: none }
