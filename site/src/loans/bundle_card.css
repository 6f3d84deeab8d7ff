.bundle { --gap: 0.75rem; overflow-wrap: anywhere }
.to-answer { border-color: var(--marigold) }
h3 { margin: 0; font: inherit; font-weight: 600 }
form { max-width: none }
.bundle :global(.quote) { margin: 0 }
