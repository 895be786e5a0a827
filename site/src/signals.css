.signal rect { fill: #0d0d18; stroke: var(--amber); stroke-width: 1.5 }
.signal circle { stroke-width: 9 }
.stop-line { stroke: var(--stop); stroke-width: 4 }
.stop { fill: var(--stop); stroke: #ff546855 }
.wait { fill: #4a3f22 }
.go { fill: #1c4436 }
.green .stop-line { stroke: var(--go) }
.green .stop { fill: #4a2230; stroke: none }
.green .go { fill: var(--go); stroke: #4dffa655 }

/* The button shares the label's line, so that the select keeps the width that its names need. */
.source { --row: 24px; position: relative }
.source label { gap: 3px }
.source span { line-height: var(--row) }
.source button { position: absolute; top: 0; right: 0; height: var(--row); min-height: 0; padding: 0 10px; font-size: 0.78rem }
.waiting { border-color: var(--amber); color: var(--amber) }
@media (pointer: coarse) {
  .source { --row: 36px }
}

#lights { --lamp: var(--stop); display: flex; gap: 10px; align-items: center; font-variant-numeric: tabular-nums }
#lights.green { --lamp: var(--go) }
#lights::before {
  content: "";
  flex: none;
  width: 12px;
  height: 12px;
  border-radius: 50%;
  background: var(--lamp);
  box-shadow: 0 0 10px var(--lamp);
}

/* On a phone that's held sideways, these two leave their panel for their areas of app.css's grid. */
@media (orientation: landscape) and (max-width: 1000px) and (max-height: 500px) {
  #lights, .primary { position: absolute; inset: 0 }
  #lights { grid-area: status }
  .primary { grid-area: change; height: auto; min-height: 0; padding: 0 4px; line-height: 1.1; white-space: normal }
}
