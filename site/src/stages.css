.stages { display: grid; gap: 0.6rem; margin: 0.3rem 0 0; padding: 0; list-style: none; text-align: start }
.stages li { display: flex; align-items: baseline; gap: 0.6rem; margin: 0 }
.stages :global(.grade) { flex: none }
.stages li > div { display: grid; justify-items: start; min-width: 0; overflow-wrap: anywhere }
.take-back { margin: 0.4rem 0 0.3rem 2.25rem }
