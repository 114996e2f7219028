.tally { display: flex; flex-wrap: wrap; align-items: baseline; justify-content: space-between; gap: 0.5rem }
.tally progress { width: 100% }

.bales { display: grid; gap: 0.6rem; padding: 0; list-style: none }
.bales > li {
  display: grid;
  grid-template-columns: auto 1fr 7.75rem;
  align-items: center;
  gap: 0.6rem 1rem;
  margin: 0;
  padding: 0.75rem;
}
.bales :global(.tag) { justify-self: start; font-size: 1.6rem }
.extras { display: flex; justify-content: flex-end }
.note { grid-column: 1 / -1; max-width: none; overflow-wrap: anywhere }

.choices { display: grid; grid-template-columns: repeat(5, 1fr); gap: 0.35rem }
.choices button {
  display: grid;
  justify-items: center;
  gap: 0;
  padding: 0.4rem 0;
  border: 1px solid var(--border);
  border-radius: var(--radius);
  color: var(--grade);
  line-height: 1.2;
}
.choices button:hover { background: var(--grade-tint) }
.choices button[aria-pressed=true] { border-color: var(--grade); background: var(--grade); color: var(--background) }
.choices b { font-size: 1.25rem }
.choices small { color: inherit }

.scale { display: grid; grid-template-columns: 1fr; gap: 0.75rem }
.scale > div { display: block }
.scale dt { color: var(--foreground); font-weight: 600 }
.scale dd { margin-inline-start: 2.1rem; color: var(--muted-foreground) }

@media (max-width: 44rem) {
  .bales > li { grid-template-columns: 1fr auto }
  .choices { grid-area: 2 / 1 / auto / -1 }
}
