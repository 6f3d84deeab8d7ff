.today, .today small { color: var(--primary-text) }
div > small.make-up { color: var(--primary-text); font-weight: 600 }

/* Beside the periods, there's only just room for "Wednesday's". */
@media (min-width: 60rem) {
  div > small.make-up { font-size: 0.65rem; line-height: 1.2; overflow-wrap: anywhere }
}

.lessons { display: grid; gap: 2px; height: 100% }
.over { filter: saturate(0.35); opacity: 0.8 }
.period.lost {
  background: var(--hatching);
  border-color: var(--border);
  color: var(--muted-foreground);
}
.period.lost strong { font-weight: 400; text-decoration: line-through }
.period.borrowed { box-shadow: inset 0 0 0 2px var(--marigold) }
.period.lent-out {
  border: 2px dashed var(--marigold);
  background: none;
  color: var(--muted-foreground);
}
.picker { --gap: 0.25rem; flex-wrap: nowrap }
.dates { min-width: 8.5rem; text-align: center; font-weight: 500 }
