/* The height is fixed, so that the keys below don't move when the forecast wraps. */
header { display: flex; gap: 0 1rem; align-items: center; justify-content: space-between; height: 20px }
h2 { flex: none }
p { margin: 0; font-size: 0.85rem; line-height: 1.05 }
b { color: var(--go); font-weight: 600 }

/* So is this, which has room for twelve calls and a refusal. */
.calls { display: flex; gap: 10px; align-items: center; justify-content: space-between; height: 30px; margin: 4px 0 }
.calls b { color: var(--amber) }
.calls strong { color: #ff8b98; font-weight: 600; white-space: nowrap }
.offer { color: var(--dim) }
.calls button { flex: none; height: 26px; min-height: 0; padding: 0 10px; background: var(--line); font-size: 0.78rem }

.strip { display: grid; grid-template-columns: repeat(12, minmax(0, 1fr)); margin: 0; padding: 0; list-style: none; container-type: inline-size }

li { margin: 0 1px; border-radius: 6px; background: var(--night) }
li button {
  display: grid;
  grid-template: 16px 24px 16px 12px / minmax(0, 1fr);
  gap: 0;
  align-items: stretch;
  width: 100%;
  min-height: 0;
  border-radius: inherit;
  text-align: center;
  cursor: pointer;
  touch-action: manipulation;
}
li button > * { pointer-events: none }
@media (hover: hover) {
  li button:hover { background: #ffffff1a }
}
.count { color: var(--paint); font-size: 0.9rem; font-weight: 700; line-height: 17px }
.called { color: var(--amber); font-size: min(0.72rem, 4cqw); font-weight: 700; line-height: 11px }
.missing { background: none; box-shadow: inset 0 0 0 1px var(--line) }
.missing .count { color: #8789ad; font-weight: 400 }
.tag {
  display: flex;
  justify-content: space-evenly;
  border-radius: 6px 6px 0 0;
  color: var(--dim);
  font-size: min(0.72rem, 2.8cqw);
  line-height: 16px;
  white-space: nowrap;
}
.losing-all { box-shadow: inset 0 0 0 1px var(--go) }
.losing-all :is(.tag, .loss) { background: var(--go); color: var(--ink) }

/* Calls can fill the jam with one note, so the gaps close up as the pips crowd in. */
.pips { display: flex; flex-direction: column; align-items: center; justify-content: end; gap: min(2px, 9px / var(--pips)) }
i { flex: 0 1 7px; width: 60%; border-radius: 3px; background: var(--paint) }
i.leaving { border: 1px dashed var(--go); background: #4dffa626 }

@media (max-width: 900px) {
  header { height: 34px }
  h2 { width: 4rem }
  p { font-size: 0.78rem }
  header p { text-align: end }
}

@media (max-width: 600px) {
  .calls { height: 42px }
  .calls p { font-size: min(0.78rem, 3.4vw) }
  .calls button { width: 68px; height: 36px; padding: 0; font-size: 0.72rem; line-height: 1.1; white-space: normal }
}

/* A phone that's held sideways, as in app.css. Here too, a forecast that wraps doesn't move the keys.
   There's no room for the pips, which only repeat the count and the loss. */
@media (orientation: landscape) and (max-width: 1000px) and (max-height: 500px) {
  .bulletin {
    grid-area: bulletin;
    display: flex;
    flex-direction: column;
    justify-content: space-between;
    gap: 2px;
    overflow: auto;
    contain: size;
  }
  header { display: block; height: auto }
  h2 { width: auto }
  :is(header, .calls) p { font-size: clamp(0.68rem, 3.4dvh, 0.85rem); line-height: 1.15 }
  header p { margin-top: clamp(0px, 5dvh - 14px, 6px); text-align: start }
  .calls { height: auto; margin: 0 }

  /* It leaves its line, for its own area of the page's grid. */
  .calls button {
    position: absolute;
    grid-area: cancel;
    inset: 0;
    width: auto;
    height: auto;
    padding: 0;
    font-size: 0.72rem;
    line-height: 1.1;
    white-space: normal;
  }
  li button { grid-template-rows: 12px 13px 11px }
  li:not(.missing) { background: var(--panel) }
  .tag, .count { line-height: 13px }
  .pips { display: none }
}
