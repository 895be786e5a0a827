ul { display: grid; gap: 1rem; margin: 1rem 0; padding: 0 }
li { display: grid; grid-template-columns: 92px 1fr; gap: 1rem; align-items: center }
p { margin: 0; font-size: 0.9rem }
h2:focus { outline: none }
section { display: grid; gap: 0.4rem; margin-bottom: 1rem }
section h2 { margin-top: 0.6rem }
