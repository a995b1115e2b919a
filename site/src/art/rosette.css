.rosette { flex: none; width: 0.76em; height: 1em; fill: var(--card); stroke: var(--muted-foreground); stroke-width: 2 }
.rosette:not(.won) { stroke-dasharray: 4 3 }
.won { stroke: #4d0f0a; stroke-width: 1 }
.won .tails { fill: #3f7fd0 }
.won .frill { fill: #e0452f }
.won circle { fill: #f3c443 }
