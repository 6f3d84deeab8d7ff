.finish {
  display: grid;
  grid-template-columns: 6.5rem minmax(5rem, 9rem);
  align-items: center;
  gap: 0.5rem;
}
.finish span { white-space: normal }
.stats { grid-template-columns: repeat(auto-fit, minmax(6rem, 1fr)) }
