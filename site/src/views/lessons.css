.miniature { width: 100%; height: 19rem; margin-block: -0.5rem -1rem }
.task { color: var(--gold) }
