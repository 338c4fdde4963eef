.link-note { border-color: var(--gold) }
.link-note.unreadable { border-color: var(--alarm) }

/* On a phone, each line here scrolls more of the board out of sight at the foot of the page. */
@media (max-width: 56rem) {
  .link-note.note p { line-height: 1.25 }
}

.link-to-copy { width: min(32rem, 100vw - 1rem); max-width: none }
.link-to-copy textarea { width: 100%; resize: none; word-break: break-all }

/* On a phone the header has room only for the icon. */
.copy-link span { display: none }

@media (width > 56rem) and (height > 30rem) {
  .copy-link { width: auto; padding-inline: 0.75rem }
  .copy-link span { display: inline }
}
