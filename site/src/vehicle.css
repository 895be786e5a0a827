.roundel circle { fill: var(--cream); stroke: #0005 }
.roundel text { fill: var(--ink); font: 800 14px Arial, sans-serif; text-anchor: middle }
.roundel text.sharp { font-size: 12px; letter-spacing: -0.7px }
.leaving-mark { fill: #4dffa626; stroke: var(--go); stroke-width: 2; stroke-dasharray: 6 4 }
