.lacks { color: var(--amber); font-size: 0.8rem }
.complete { color: var(--go) }

header { display: flex; gap: 8px; align-items: center; justify-content: space-between }
label { font-size: 0.8rem; white-space: nowrap }
label:has([aria-disabled=true]) { opacity: 0.5 }
