.checklist li { align-items: center }
.done a { color: var(--muted-foreground); text-decoration: none }
