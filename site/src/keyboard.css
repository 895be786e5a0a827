.octaves { display: grid; grid-template-columns: 1fr 1fr; -webkit-user-select: none; user-select: none }
.keys { position: relative; display: flex; height: 118px; margin-top: 5px; touch-action: none }

.key {
  display: flex;
  flex: 1;
  flex-direction: column;
  gap: 2px;
  align-items: center;
  justify-content: end;
  min-width: 0;
  height: 100%;
  margin: 0 1px;
  padding: 0 0 3px;
  border-bottom: 6px solid var(--paint);
  border-radius: 2px 2px 8px 8px;
  background: var(--cream);
  color: var(--ink);
  cursor: pointer;
  transition: background-color 0.15s;
}

/* Each black key sits under its own twelfth of the strip, and stops short of a white key's middle. */
.key.black {
  position: absolute;
  z-index: 1;
  left: calc(100% / 12 * var(--semitone));
  width: calc(100% / 12 - 2px);
  height: 47%;
  border-bottom-width: 4px;
  border-radius: 0 0 6px 6px;
  background: #282944;
  box-shadow: 0 3px 4px #0006;
  color: var(--cream);
}

.key > *, .key::before { pointer-events: none }
span { font-size: 0.68rem; line-height: 1; opacity: 0.75 }
kbd { padding: 0; border: 0; background: none; color: inherit; font: 800 0.95rem / 1 var(--font-sans) }

.key.dead {
  border-color: #55567a;
  background-image: repeating-linear-gradient(135deg, #77789944 0 3px, transparent 3px 8px);
}
.key:is(.down, :active) { border-bottom-width: 2px }
.key.sounding { border-bottom-width: 2px; background: var(--paint); color: var(--ink); transition: none }
.key.next { box-shadow: inset 0 0 0 4px #ff2e93, 0 0 14px #ff2e93 }
.key.next::before { content: "▼"; color: #ff2e93; line-height: 1; animation: beckon 0.4s infinite alternate }

/* Only its label and its shadow shake. If the key itself moved, a pointer near its edge would fall
   onto the next one. */
.key.missed { animation: refuse 0.3s }
.key.missed > * { animation: shake 0.3s }

@keyframes beckon { to { translate: 0 -4px } }

@keyframes refuse {
  25% { box-shadow: -3px 0 #8a8ba8; background-color: #8a8ba8 }
  75% { box-shadow: 3px 0 #8a8ba8 }
}

@keyframes shake {
  25% { translate: -3px }
  75% { translate: 3px }
}

@media (max-width: 600px) {
  .octaves { grid-template-columns: 1fr; gap: 10px }
  .keys { height: 100px }
}

@media (pointer: coarse) {
  kbd { display: none }
  span { font-weight: 700; opacity: 1 }
}

/* A phone that's held sideways, as in app.css. */
@media (orientation: landscape) and (max-width: 1000px) and (max-height: 500px) {
  .octaves { grid-area: keys; grid-template-columns: 1fr 1fr; gap: 0 }
  .keys { height: 96px }
}
