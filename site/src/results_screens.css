.picture { display: grid; grid-template-columns: repeat(auto-fit, minmax(min(24rem, 100%), 1fr)); gap: 1.5rem }
.groups { display: grid; grid-template-columns: 1fr 1fr; gap: 0.75rem }
.group { display: flex; flex-direction: column; gap: 0.5rem; padding: 1rem; border-radius: var(--radius); background: var(--verdict-tint) }
.group > * { margin: 0 }
.group small { margin-top: auto }
.group h2 { color: var(--verdict); font-size: 1.05rem }
.group ul { padding: 0; list-style: none; overflow-wrap: anywhere }
.group a { color: var(--foreground) }
