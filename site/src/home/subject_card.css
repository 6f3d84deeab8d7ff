.subject { --gap: 0.75rem; padding: 1rem }
h3 {
  display: flex;
  flex-wrap: wrap;
  align-items: center;
  gap: 0.5rem;
  margin: 0;
  font-size: 1.1rem;
  overflow-wrap: anywhere;
}
h3 .tinted { padding: 0.1rem 0.5rem; border-radius: var(--radius) }
.figures { display: flex; gap: 1rem; margin: 0 }
.figures div:last-child { margin-inline-start: auto; text-align: end }
.figures dt { color: var(--muted-foreground); font-size: 0.8rem; font-weight: 400 }
.figures div:not(:last-child) { flex: none }
.figures dd { margin: 0; font-size: 1.1rem; font-weight: 600; font-variant-numeric: tabular-nums }
.actions { margin-top: auto }
.awaited { font-size: 0.875rem }
