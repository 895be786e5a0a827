.shadow { fill: #07070f; opacity: 0.5 }
.paint { fill: var(--paint) }
.pale { fill: color-mix(in srgb, var(--paint) 45%, white) }
.dark { fill: color-mix(in srgb, var(--paint) 45%, black) }
.glass { fill: #1b2444 }
.windows { stroke: #1b2444; stroke-width: 3; stroke-dasharray: 11.5 3 }
.ribs { stroke: #0003; stroke-width: 1.5 }
.checks { stroke: var(--ink); stroke-width: 3; stroke-dasharray: 3 }
.tires, .fenders, .headlights, .taillights { stroke-linecap: round }
.tires { stroke: #08080f; stroke-width: 6 }
.fenders { stroke: color-mix(in srgb, var(--paint) 65%, black); stroke-width: 10 }
.headlights { stroke: #fffbe6; stroke-width: 3.5 }
.taillights { stroke: #ff2440; stroke-width: 3 }
