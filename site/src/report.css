.summary { display: grid; gap: 0.4rem; padding: 1.5rem; border-radius: var(--radius); background: var(--verdict-tint) }
.summary h2 { color: var(--verdict); font: 700 1.9rem/1.2 var(--font-heading) }
.summary p, .reference small { margin: 0 }
.summary p { max-width: 46rem }

.last-time { display: flex; flex-wrap: wrap; align-items: baseline; gap: 0.25rem 1rem; max-width: none; overflow-wrap: anywhere }

.samples { display: grid; grid-template-columns: repeat(auto-fill, minmax(min(19rem, 100%), 1fr)); gap: 1rem; padding: 0; list-style: none }
.samples > li { display: flex; flex-direction: column; gap: 0.75rem; margin: 0; overflow-wrap: anywhere }
.heading { display: flex; align-items: start; justify-content: space-between; gap: 0.75rem }
.heading .badge { flex: none }

.looks { display: grid; gap: 0.5rem; padding: 0; list-style: none }
.looks li { display: grid; grid-template-columns: auto 1fr auto; align-items: start; gap: 0.75rem; margin: 0; line-height: 1.65rem }
.looks :global(.tag) { line-height: 1.35rem }
.looks q { display: block; color: var(--muted-foreground); font-style: italic; line-height: 1.35 }

.reference { display: grid; gap: 0.25rem; margin-top: auto; padding-top: 0.75rem; border-top: 1px solid var(--border) }
.reference p { display: flex; align-items: center; gap: 0.5rem }
