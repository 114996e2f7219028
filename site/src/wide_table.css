.part { width: auto; margin-bottom: 1.5rem }
.part tr { break-inside: avoid }
.part :is(th, td) { padding-inline: 0.3rem; white-space: normal }
.part td:first-child { width: 9rem }
