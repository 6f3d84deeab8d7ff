.catch-up { overflow-wrap: anywhere }
.figures {
  display: grid;
  grid-template-columns: repeat(auto-fit, minmax(min(15rem, 100%), 1fr));
  gap: 0.75rem;
  margin: 0;
  padding: 0.75rem;
  border-radius: var(--radius);
  background: var(--muted);
}
dt { color: var(--muted-foreground); font-size: 0.8rem; font-weight: 400 }
dd { display: flex; flex-wrap: wrap; align-items: center; gap: 0.4rem; margin: 0 }
