.subjects {
  display: grid;
  grid-template-columns: repeat(auto-fill, minmax(15rem, 1fr));
  gap: 0.5rem;
  padding: 0;
  list-style: none;
}
.subjects li {
  display: flex;
  align-items: center;
  justify-content: space-between;
  margin: 0;
  padding-inline-end: 0.25rem;
  border-radius: var(--radius);
}
.subjects li:has([aria-pressed=true]) { box-shadow: inset 0 0 0 2px var(--ink) }
.subjects .pick {
  display: grid;
  flex: 1;
  justify-content: start;
  gap: 0;
  padding: 0.5rem 0.75rem;
  background: none;
  color: inherit;
  text-align: start;
}
.subjects small { color: inherit }
