@import "stet/look";

/* Kraft brown, on warm grays. */
@palette { color: #8a5424; gray: warm }

:root { --font-heading: "Iowan Old Style", Charter, Georgia, serif }

.sign-in { width: 100%; max-width: 24rem; margin-inline: auto }
.signed-out { visibility: hidden }
.sign-in-again { width: 26rem; border: 0; background: none; box-shadow: none }
.sign-in-again[open] { display: grid; gap: 1rem }
.sign-in-again > .row { order: -1 }
.sign-in-again::backdrop { background: var(--background) }
fieldset[name=code] { display: contents }

.me { color: inherit; text-decoration: none; --gap: 0.5rem; flex-wrap: nowrap }
.row-buttons { display: flex; justify-content: flex-end; gap: 0.25rem }
.with-badge { display: flex; flex-wrap: wrap; align-items: baseline; gap: 0.25rem 0.6rem }
.back { display: inline-flex; align-items: center; gap: 0.35rem; color: var(--muted-foreground); text-decoration: none }
.back:hover { color: var(--primary-text) }
main > .back + * { margin-top: 0.5rem }

/* A grade always has its letter, so its color is only a second cue. */
.grade-prime { --grade: #1d6b45; --grade-tint: #d7efe0 }
.grade-good { --grade: #55690f; --grade-tint: #e9f1c9 }
.grade-fair { --grade: #7d5c00; --grade-tint: #fbeebb }
.grade-poor { --grade: #a04408; --grade-tint: #fde0c8 }
.grade-reject { --grade: #a8261f; --grade-tint: #fbd9d5 }
@media screen and (prefers-color-scheme: dark) {
  .grade-prime { --grade: #7fd6a4; --grade-tint: #173a28 }
  .grade-good { --grade: #c3dc73; --grade-tint: #2e3712 }
  .grade-fair { --grade: #f0cd62; --grade-tint: #40340e }
  .grade-poor { --grade: #ffab70; --grade-tint: #4a2810 }
  .grade-reject { --grade: #ff9d94; --grade-tint: #4d1d1a }
}
.grade {
  display: inline-grid;
  place-items: center;
  width: 1.65rem;
  height: 1.65rem;
  border-radius: 0.35rem;
  background: var(--grade-tint);
  color: var(--grade);
  font-weight: 700;
}
.named-grade { display: inline-flex; align-items: center; gap: 0.45rem; white-space: nowrap }

/* A bale's number, drawn as the manila tag that's tied to it. */
.tag {
  display: inline-block;
  flex: none;
  padding: 0.15em 0.5em 0.15em 1.1em;
  background:
    radial-gradient(circle at 0.55em 50%, var(--background) 0.13em, transparent 0.16em),
    #e6ca97;
  color: #33210c;
  font-weight: 700;
  font-variant-numeric: tabular-nums;
  clip-path: polygon(0.5em 0, 100% 0, 100% 100%, 0.5em 100%, 0 70%, 0 30%);
}
.floor .tag { font-size: 1.15rem }
.floor .named-grade { min-width: 5.25rem }
.floor small { white-space: normal }
.repeat { color: var(--primary-text); font-weight: 600 }
.beside { --column-width: 19rem }
.row.heading { flex: 1 1 auto; overflow-wrap: anywhere }
.picker { display: grid; gap: 0.4rem }
.picker input { width: 100% }
.halves { --column-width: 24rem }
.pick { align-items: end; padding: 0.75rem; border-radius: var(--radius); background: var(--muted) }
.pick > button { align-self: end }
.pick > div { flex: 0 0 5.5rem }

@media print { .screen-only { display: none } }
@media screen { .paper-only { display: none } }

/* A long word in a name or in the reasons would otherwise push the last columns off the sheet. */
@media print { td:first-child, td.wrap { min-width: 5.5rem; overflow-wrap: anywhere } }

.verdict-on_the_mark { --verdict: var(--success); --verdict-tint: var(--success-soft) }
.verdict-strict { --verdict: #1f5aa6; --verdict-tint: #e3eefb }
.verdict-generous { --verdict: var(--warning); --verdict-tint: var(--warning-soft) }
.verdict-scattered { --verdict: #6c44a8; --verdict-tint: #eee7fa }
.verdict-inconsistent { --verdict: var(--destructive); --verdict-tint: var(--destructive-soft) }
.verdict-untested { --verdict: var(--muted-foreground); --verdict-tint: var(--secondary) }
@media screen and (prefers-color-scheme: dark) {
  .verdict-strict { --verdict: #94bff7; --verdict-tint: #1a2a40 }
  .verdict-scattered { --verdict: #c4a8f3; --verdict-tint: #2d2340 }
}
.verdict { background: var(--verdict-tint); color: var(--verdict) }
.method { max-width: 46rem }
