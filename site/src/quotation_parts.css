.quoted { padding: .1em .15em; border-radius: .2em; background: var(--voice-wash); color: var(--voice); font-style: italic; box-decoration-break: clone }
.credit { color: var(--muted-foreground) }
