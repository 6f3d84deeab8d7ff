.period-grid {
  width: 100%;
  height: 1px; /* A cell's content can then fill its height. */
  table-layout: fixed;
  border-collapse: separate;
  border-spacing: 4px;
}
.period-grid :is(th, td) { padding: 0; border: 0; background: none; white-space: normal }
.period-grid tr:hover { background: none }
.period-grid thead th { text-align: center; padding-bottom: 0.25rem }
.period-grid thead td { width: 4.5rem }
.period-grid th :global(small) { display: block; font-weight: 400; color: var(--muted-foreground) }
.period-grid tbody th { color: var(--foreground); font-weight: 600; vertical-align: middle }
.period-grid tbody td { height: 100% }

.period-grid :global(.period) {
  display: flex;
  flex-direction: column;
  justify-content: center;
  align-items: stretch;
  gap: 1px;
  width: 100%;
  height: 100%;
  min-height: 3.75rem;
  padding: 0.35rem 0.5rem;
  border: 1px solid transparent;
  border-radius: var(--radius);
  font-size: 0.875rem;
  line-height: 1.25;
  text-align: start;
  white-space: normal;
  overflow-wrap: anywhere;
}
.period-grid :global(.period small) { color: inherit; font-size: 0.75rem; font-weight: 400 }
.period-grid :global(.period.free) { border-color: var(--border); color: var(--muted-foreground) }

/* In a narrow window, each day is a block of its own, and each period shows its number. */
@media screen and (max-width: 60rem) {
  .period-grid, .period-grid tbody { display: block; height: auto }
  .period-grid thead { display: none }
  .period-grid tr {
    display: grid;
    grid-template-columns: repeat(4, 1fr);
    gap: 4px;
    margin-bottom: 1rem;
  }
  .period-grid tbody th { grid-column: 1 / -1 }
  .period-grid th :global(small) { display: inline; margin-inline-start: 0.5rem }
  .period-grid tbody td { position: relative; min-width: 0 }
  .period-grid tbody td::after {
    content: attr(data-period);
    position: absolute;
    inset: 1px 5px auto auto;
    font-size: 0.65rem;
    color: var(--muted-foreground);
  }
  .period-grid :global(.period) {
    padding: 0.9rem 0.3rem 0.3rem;
    font-size: clamp(0.68rem, 3vw, 0.875rem);
  }
  .period-grid :global(.period small) { font-size: inherit }
}
