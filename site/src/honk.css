.ring { fill: none; stroke: var(--paint); stroke-width: 6; opacity: 0; animation: spread 0.6s ease-out infinite }
.ring:nth-child(2) { animation-delay: 0.2s }
.ring:nth-child(3) { animation-delay: 0.4s }

/* bubbles.stet leaves room for a scale of 1.2, and no more. */
.cry { fill: white; stroke: var(--ink); stroke-width: 2.5; animation: pop 0.1s ease-out }
.cry path { fill: var(--paint); stroke-linejoin: round }
.cry text { fill: var(--ink); stroke: none; font: italic 900 19px Arial, sans-serif; text-anchor: middle }

.thread { stroke: var(--paint); stroke-width: 4 }
.casing { stroke: var(--ink); stroke-width: 8 }

@keyframes spread { from { scale: 0.25; opacity: 1 } }
@keyframes pop { from { scale: 0.5 } 70% { scale: 1.15 } }

/* A phone, upright or held sideways as in app.css. */
@media (max-width: 600px), (orientation: landscape) and (max-width: 1000px) and (max-height: 500px) {
  .cry { scale: 1.2 }
  .ring { stroke-width: 12 }
}
