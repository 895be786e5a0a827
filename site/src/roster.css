/* The height is fixed, so that nothing moves as the traffic changes what's lacking. */
.roster { height: calc(var(--lines) * 1.1rem); overflow: auto }

.lacks { color: var(--amber); font-size: 0.8rem }
.complete { color: var(--go) }

label { font-size: 0.8rem; white-space: nowrap }
label:has([aria-disabled=true]) { opacity: 0.5 }
