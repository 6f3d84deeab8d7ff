.class-tiles {
  display: grid;
  grid-template-columns: repeat(auto-fill, minmax(14rem, 1fr));
  gap: 0.75rem;
  padding: 0;
  list-style: none;
}
.class-tiles li { margin: 0 }
.class-tiles strong { font: 600 1.5rem var(--font-heading) }
.class-tiles a { display: grid; color: inherit; text-decoration: none }
.class-tiles a:hover { border-color: var(--primary) }
