.recording { border-color: var(--stop); background: #ff546833 }
.recording::before { content: ""; width: 10px; height: 10px; border-radius: 50%; background: var(--stop) }

.roll { width: 100%; height: 2.16rem; border-radius: 4px; background: var(--night) }
.roll rect { fill: var(--paint) }
.roll path { stroke: white; stroke-width: 2; vector-effect: non-scaling-stroke }
