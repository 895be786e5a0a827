.roundel circle { fill: var(--cream); stroke: #0005 }
.roundel text { fill: var(--ink); font: 800 14px Arial, sans-serif; text-anchor: middle }
.roundel text.sharp { font-size: 12px; letter-spacing: -0.7px }
.leaving-mark { fill: #4dffa626; stroke: var(--go); stroke-width: 2; stroke-dasharray: 6 4 }

.body { transition: opacity 0.2s }
.honking .body { animation: shudder 0.08s infinite alternate }
.honking .roundel circle { fill: white; stroke: white; stroke-width: 5 }

/* A driver who has just honked is dimmed, and a ring fills up as their patience comes back. */
.calming .body { opacity: 0.4 }
.calming .roundel circle { fill: var(--ink) }
.calming .roundel text { fill: var(--dim) }
.patience { fill: none; stroke: var(--paint); stroke-width: 4; rotate: -90deg }
.honking .patience { stroke: var(--ink) }

@keyframes shudder { from { scale: 1.06; rotate: -1.2deg } to { scale: 1.1; rotate: 1.2deg } }

/* A phone, upright or held sideways as in app.css. */
@media (max-width: 600px), (orientation: landscape) and (max-width: 1000px) and (max-height: 500px) {
  .roundel, .patience { scale: 1.35 }
}
