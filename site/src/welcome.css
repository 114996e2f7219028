.welcome { display: grid; justify-items: center; gap: 0.75rem; max-width: 24rem; margin: 4vh auto 1.5rem; text-align: center }
.welcome h1, .welcome p { margin: 0 }
.tags { display: flex; align-items: center; gap: 0.9rem; margin-bottom: 0.5rem; color: var(--primary-text); font-size: 2rem; font-weight: 700 }
.tags :global(.tag:first-child) { rotate: -5deg }
.tags :global(.tag:last-child) { rotate: 4deg }
