@import "stet/look";

@palette { color: #ffcf4a; gray: cool }

:root {
  --night: #12121f;
  --panel: #1d1e33;
  --line: #363858;
  --ink: #17172a;
  --cream: #fff6e0;
  --dim: #aeb0d0;
  --stop: #ff5468;
  --amber: #ffcf4a;
  --go: #4dffa6;
  --font-heading: "Arial Black", "Helvetica Neue", Arial, sans-serif;
}

html, body { background: var(--night) }

/* A panel that grows may bring a scroll bar, which mustn't push the keys aside. On a phone, the
   page always scrolls. */
@media (min-width: 601px) and (min-height: 501px) {
  html { scrollbar-gutter: stable }
}

/* A note has the same color on its cars, its key and the strip, in both octaves. */
.pitch-0 { --paint: #ff6161 }
.pitch-1 { --paint: #d9805f }
.pitch-2 { --paint: #ff9f43 }
.pitch-3 { --paint: #cfae6a }
.pitch-4 { --paint: #ffe04d }
.pitch-5 { --paint: #9be05a }
.pitch-6 { --paint: #6dba92 }
.pitch-7 { --paint: #38d6dd }
.pitch-8 { --paint: #7aaccb }
.pitch-9 { --paint: #7d97ff }
.pitch-10 { --paint: #ab8fd6 }
.pitch-11 { --paint: #f986dc }

h2 {
  margin: 0;
  color: var(--dim);
  font: 700 0.7rem var(--font-sans);
  letter-spacing: 0.12em;
  text-transform: uppercase;
}

/* A button that has nothing to do only looks disabled, so that it keeps the focus. */
button[aria-disabled=true] { opacity: 0.5; cursor: default }

dialog { border-color: var(--line); background: var(--panel) }

.panel {
  display: grid;
  gap: 7px;
  align-content: space-evenly;
  padding: 8px 12px;
  border-radius: 14px;
  background: var(--panel);
  font-size: 0.875rem;
}
.panel header { display: flex; gap: 8px; align-items: center; justify-content: space-between }
.panel button:not(.primary, .recording) { background: var(--line) }
.panel button:not(.primary, .recording):hover { background: #464974 }
.panel select { border-color: #5a5d8a; background-color: var(--night) }
.panel kbd { border: 1px solid; background: none; color: inherit; opacity: 0.7 }
.panel p { margin: 0; line-height: 1.35 }

/* A hint keeps room for two lines, so that the controls below it don't jump as it changes. */
.hint { min-height: 2lh; color: var(--dim); font-size: 0.8rem }

@media (pointer: coarse) {
  .panel kbd { display: none }
}

@media (prefers-reduced-motion: reduce) {
  * { animation: none !important; transition: none !important }
}
