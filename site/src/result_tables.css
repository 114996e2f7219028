/* Seven columns only fit on paper, or on a phone that's held sideways, if their words can wrap. */
.crowded :global(:is(th, th *, td, .badge)) { white-space: normal }
.crowded :global(th button) { text-align: inherit }
.crowded :global(.badge) { flex: initial }
.crowded :global(td:first-child) { min-width: 8.5rem; overflow-wrap: anywhere }
@media print { .crowded :global(th:not([aria-sort]) svg) { display: none } }

.counts { display: flex; gap: 2px; width: min(26rem, 85vw) }
.counts span {
  flex-basis: 0;
  padding: 0.15rem 0.3rem;
  border-radius: 3px;
  background: var(--grade-tint);
  color: var(--grade);
  font-size: 0.85em;
  font-weight: 600;
  text-align: center;
  white-space: nowrap;
}

@media (min-width: 40rem) { .counts { width: min(26rem, 36vw) } }
