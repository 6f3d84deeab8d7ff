.loan { display: flex; align-items: start; gap: 1rem }
.to-answer { border-color: var(--marigold) }
.when {
  display: grid;
  flex: none;
  width: 4.75rem;
  padding-block: 0.35rem;
  border-radius: var(--radius);
  background: color-mix(in oklab, var(--marigold) 16%, var(--card));
  line-height: 1.25;
  text-align: center;
}
.what { --gap: 0.5rem; flex: 1; min-width: 0 }
h3 { margin: 0; font: inherit; font-weight: 600 }
.quote { overflow-wrap: anywhere }
.quote small { margin-inline-start: 0.5rem; color: var(--muted-foreground) }
.problem { color: var(--muted-foreground) }

@media (max-width: 40rem) {
  .loan { display: grid; gap: 0.5rem }
  .when {
    display: flex;
    align-items: baseline;
    gap: 0.5rem;
    width: fit-content;
    padding-inline: 0.6rem;
  }
}
