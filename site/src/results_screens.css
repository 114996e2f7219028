.groups { display: grid; grid-template-columns: repeat(auto-fit, minmax(10rem, 1fr)); gap: 0.75rem }
.group { padding: 1rem; border-radius: var(--radius); background: var(--verdict-tint) }
.group h2 { margin-bottom: 0.5rem; color: var(--verdict); font-size: 1.05rem }
.group ul { padding: 0; list-style: none; overflow-wrap: anywhere }
.group a { color: var(--foreground) }
