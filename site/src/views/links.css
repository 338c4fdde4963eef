.link-note { border-color: var(--gold) }
.link-note.unreadable { border-color: var(--alarm) }

.link-to-copy { width: min(32rem, 100vw - 1rem); max-width: none }
.link-to-copy textarea { width: 100%; resize: none; word-break: break-all }
