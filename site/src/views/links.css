.link-note { border-color: var(--gold) }
.link-note.unreadable { border-color: var(--alarm) }
