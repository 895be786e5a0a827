/* The height is fixed, so that the keys below don't move when the forecast wraps. */
header { display: flex; gap: 0 1rem; align-items: center; justify-content: space-between; height: 20px; margin-bottom: 6px }
h2 { flex: none }
p { margin: 0; font-size: 0.85rem; line-height: 1.05 }
b { color: var(--go); font-weight: 600 }

.strip { display: grid; grid-template-columns: repeat(12, minmax(0, 1fr)); margin: 0; padding: 0; list-style: none; container-type: inline-size }

li {
  display: grid;
  grid-template-rows: 16px 28px 20px;
  margin: 0 1px;
  border-radius: 6px;
  background: var(--night);
  text-align: center;
}
.count { color: var(--paint); font-size: 0.9rem; font-weight: 700; line-height: 20px }
.missing { background: none; box-shadow: inset 0 0 0 1px var(--line) }
.missing .count { color: #8789ad; font-weight: 400 }
.tag {
  display: flex;
  justify-content: space-evenly;
  border-radius: 6px 6px 0 0;
  color: var(--dim);
  font-size: min(0.72rem, 2.8cqw);
  line-height: 16px;
  white-space: nowrap;
}
.last-call { box-shadow: inset 0 0 0 1px var(--go) }
.last-call :is(.tag, .loss) { background: var(--go); color: var(--ink) }

.pips { display: flex; flex-direction: column; align-items: center; justify-content: end; gap: 2px }
i { flex: 0 1 7px; width: 60%; border-radius: 3px; background: var(--paint) }
i.leaving { border: 1px dashed var(--go); background: #4dffa626 }

@media (max-width: 900px) {
  header { height: 34px }
  h2 { width: 4rem }
  p { font-size: 0.78rem; text-align: end }
}

/* Here too, a forecast that wraps doesn't move the keys. There's no room for the pips, which only
   repeat the count and the loss. */
@media (orientation: landscape) and (max-width: 1000px) and (max-height: 500px) {
  header {
    grid-area: forecast;
    flex-direction: column;
    gap: 6px;
    align-items: start;
    justify-content: start;
    height: auto;
    margin: 6px 0 0;
    overflow: auto;
    contain: size;
  }
  h2 { width: auto }
  p { font-size: 0.85rem; line-height: 1.25; text-align: start }
  li { grid-template-rows: 16px 20px }
  li:not(.missing) { background: var(--panel) }
  .pips { display: none }
}
