.landmark { stroke: var(--ink); stroke-width: 1.2; stroke-linejoin: round; stroke-linecap: round }
.walls { fill: #fbf4e0 }
.roofs { fill: #bf6a4a }
.darks { fill: #54443a; stroke: none }
.lines { fill: none }
