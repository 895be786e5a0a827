/* Two buttons share one row, so that the panel doesn't grow and move the others. */
.buttons { display: flex; flex-wrap: wrap; gap: 6px }
.buttons button { flex: auto }
.buttons button:not(:only-child) { gap: 4px; padding-inline: 4px; font-size: 0.78rem }
.buttons button:not(:only-child) kbd { padding-inline: 3px }

.recording { border-color: var(--stop); background: #ff546833 }
.recording::before { content: ""; width: 10px; height: 10px; border-radius: 50%; background: var(--stop) }

#too-large { color: #ff8b98; font-size: 0.8rem }
.unsaved { color: var(--amber); font-size: 0.8rem }

/* It's measured in a hint's lines, so that the page is exactly as tall when a hint replaces it. */
.roll { width: 100%; height: 2lh; border-radius: 4px; background: var(--night); font-size: 0.8rem; line-height: 1.35 }
.roll rect { fill: var(--paint) }
.roll path { stroke: white; stroke-width: 2; vector-effect: non-scaling-stroke }
