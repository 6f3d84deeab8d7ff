.days { display: grid; grid-template-columns: repeat(7, minmax(0, 1fr)); gap: 3px }
.days > small { padding-inline: 0.4rem }
.day {
  position: relative;
  min-height: 3.25rem;
  padding: 0.25rem 0.4rem;
  border: 1px solid var(--border);
  border-radius: calc(var(--radius) * 0.75);
  font-size: 0.875rem;
}
.day small {
  display: block;
  overflow: hidden;
  color: inherit;
  font-size: 0.7rem;
  line-height: 1.2;
  text-overflow: ellipsis;
}
.day button { position: static; padding: 0; background: none; color: inherit }
.day button::after { content: ""; position: absolute; inset: 0 }
.day:has(button:hover) { border-color: var(--ring) }
.over { border-color: transparent; color: var(--muted-foreground) }
.make-up { background-color: color-mix(in oklab, var(--primary) 14%, var(--background)) }
.day small.follows { font-weight: 600 }
.day small:is(.follows, .only) { white-space: normal }
.cut-short { background-image: var(--hatching) }
.closed {
  border-color: transparent;
  background: color-mix(in oklab, var(--destructive) 14%, var(--background));
  color: var(--foreground);
}
.today { box-shadow: inset 0 0 0 2px var(--primary); font-weight: 600 }
.exam { border-color: transparent; background: var(--primary); color: var(--primary-foreground) }

@media (max-width: 40rem) {
  .day { padding-inline: 0.25rem }
  .day small { white-space: nowrap }
}
