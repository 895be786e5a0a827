/* The street is as wide as it can be while it and the keys both fit the window. */
main {
  display: grid;
  grid-template:
    "title instrument" auto
    "controls instrument" 1fr / 290px minmax(0, max(640px, (100dvh - 310px) * 1.8));
  gap: 10px 16px;
  justify-content: center;
  padding: 14px;
  background: var(--night);
}

header { grid-area: title }
header p { margin: 8px 0 0; color: var(--dim); font-size: 0.85rem; line-height: 1.35 }
h1 { margin: 0; color: var(--cream); font: italic 900 1.85rem / 1 var(--font-heading); text-transform: uppercase }
h1 span { display: block; color: var(--amber); text-shadow: 2px 2px 0 #c2364f }

aside { grid-area: controls; display: grid; grid-template-rows: auto auto auto min-content; gap: 10px; max-height: 820px }
footer { display: grid; grid-template-columns: 1fr auto; align-items: center }
.instrument { grid-area: instrument; display: grid; gap: 10px; align-self: start }
.dashboard { padding: 10px 12px 12px; border-radius: 14px; background: var(--panel) }

/* The controls can be taller than the window, so the street and the keys stay put as they scroll. */
@media (min-width: 901px) {
  .instrument { position: sticky; top: 14px }
}

@media (max-width: 900px) {
  main { grid-template: "title" "instrument" "controls" / minmax(0, 1fr); padding: 10px }
  h1 { font-size: 1.25rem }
  h1 span { display: inline }
  aside { grid-template: none / repeat(auto-fit, minmax(240px, 1fr)); max-height: none }
}

/* On a phone the controls are below the keys, so the street stays in sight while they scroll. */
@media (max-width: 600px) and (orientation: portrait) {
  main { display: flex; flex-direction: column }
  .instrument { display: contents }
  .instrument > :global(.stage) { position: sticky; z-index: 2; top: 0; margin: 0 -10px; border-radius: 0 }
}

/* A phone that's held sideways. The keys take the whole width, and the street takes the height that
   they leave.

   CSS can't name a query, so six other sheets repeat this one, and all seven have to change together.
   - keyboard.css fills the area "keys".
   - strip.css fills "bulletin" and "cancel".
   - signals.css fills "status" and "change".
   - stage.css, vehicle.css and honk.css fit the caption, the notes and the bubbles to a small street. */
@media (orientation: landscape) and (max-width: 1000px) and (max-height: 500px) {
  main {
    position: relative;
    grid-template:
      "stage bulletin bulletin" 1fr
      "stage status status" clamp(16px, 25dvh - 70px, 24px)
      "stage change cancel" clamp(36px, 25dvh - 46px, 48px)
      "keys keys keys" auto
      "title title title" auto
      "controls controls controls" auto / min((100dvh - 154px) * 1.8, 66%) minmax(0, 1fr) 68px;
    gap: 5px 8px;
    padding: 6px;
  }
  header { padding: 10px 6px }
  .instrument, .dashboard { display: contents }
  .instrument > :global(.stage) { grid-area: stage; align-self: start; border-radius: 0 }
}
