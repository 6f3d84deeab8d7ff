.classes { --gap: 0.375rem }
.classes [aria-pressed=true] { background: var(--primary); color: var(--primary-foreground) }
