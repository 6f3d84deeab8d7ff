.subjects {
  display: grid;
  grid-template-columns: repeat(auto-fill, minmax(12.5rem, 1fr));
  gap: 0.5rem;
  padding: 0;
  list-style: none;
}
.subjects li {
  display: flex;
  align-items: center;
  justify-content: space-between;
  margin: 0;
  padding-inline-end: 0.25rem;
  border-radius: var(--radius);
}
.subjects small { display: block }
