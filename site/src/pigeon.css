.earshot { stroke: white; stroke-width: 2.5; stroke-dasharray: 1 8; stroke-linecap: round }
.halo { fill: #12121f99; stroke: #fff6e088; stroke-width: 1.5 }
.wing, .back, .tail { stroke: var(--ink); stroke-width: 1.2; stroke-linejoin: round }
.wing { fill: #e4e6f7 }
.back { fill: #b4b9d8 }
.tail { fill: #858bb3 }
.bars { stroke: #666c96; stroke-width: 2.5 }
.headband { stroke: var(--ink); stroke-width: 3 }
.earcups { stroke: var(--stop); stroke-width: 6; stroke-linecap: round }
.startled .wing { animation: flap 0.09s infinite alternate }

@keyframes flap { to { scale: 0.55 1; rotate: -14deg } }
