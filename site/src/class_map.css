.map { width: 100%; height: auto; overflow: visible; font-size: 11.5px }
rect { fill: var(--verdict-tint); stroke: var(--background); stroke-width: 2 }
.trainee circle { fill: var(--verdict); stroke: var(--background); stroke-width: 1.5 }
.trainee line { stroke: var(--verdict); opacity: 0.35 }
.name { fill: var(--foreground); text-anchor: middle }
.axis { fill: var(--muted-foreground) }

@media (max-width: 30rem) { .map { font-size: 13.5px } }
