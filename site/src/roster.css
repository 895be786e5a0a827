.lacks { color: var(--amber); font-size: 0.8rem }
.complete { color: var(--go) }
