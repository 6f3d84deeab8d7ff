.own { --gap: 0.5rem }
button.period.open {
  border-color: color-mix(in oklab, var(--ink) 45%, transparent);
  cursor: pointer;
}
button.period.open:hover { box-shadow: inset 0 0 0 2px var(--ink) }
.period.free strong { font-weight: 400 }
.period.free.asked { border: 2px dashed var(--marigold); color: var(--foreground) }
.aside { filter: grayscale(1) }
.aside:has(:global(.borrowed)) { filter: none }
.colleagues {
  display: grid;
  grid-template-columns: repeat(auto-fill, minmax(16rem, 1fr));
  gap: 0 2rem;
}
.colleagues li { border: 0 }
