/* The street is as wide as it can be while it and the keys both fit the window. */
main {
  display: grid;
  grid-template:
    "title instrument" auto
    "controls instrument" 1fr / 290px minmax(0, max(640px, (100dvh - 274px) * 1.8));
  gap: 10px 16px;
  justify-content: center;
  padding: 14px;
  background: var(--night);
}

header { grid-area: title }
header p { margin: 8px 0 0; color: var(--dim); font-size: 0.85rem; line-height: 1.35 }
h1 { margin: 0; color: var(--cream); font: italic 900 1.95rem / 1 var(--font-heading); text-transform: uppercase }
h1 span { display: block; color: var(--amber); text-shadow: 2px 2px 0 #c2364f }

aside { grid-area: controls; display: grid; gap: 10px; align-content: start }
footer { display: grid; grid-template-columns: 1fr auto; align-items: center }
.instrument { grid-area: instrument; display: grid; gap: 10px; align-content: start }
.dashboard { padding: 10px 12px 12px; border-radius: 14px; background: var(--panel) }

@media (max-width: 900px) {
  main { grid-template: "title" "instrument" "controls" / minmax(0, 1fr); padding: 10px }
  h1 { font-size: 1.25rem }
  h1 span { display: inline }
  aside { grid-template-columns: repeat(auto-fit, minmax(270px, 1fr)) }
}
