ul { display: grid; gap: 1rem; margin: 1rem 0; padding: 0 }
li { display: grid; grid-template-columns: 92px 1fr; gap: 1rem; align-items: center }
p { margin: 0; font-size: 0.9rem }
