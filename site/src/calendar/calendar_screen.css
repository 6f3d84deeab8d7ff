.months {
  display: grid;
  grid-template-columns: repeat(auto-fill, minmax(min(24rem, 100%), 1fr));
  gap: 1.5rem;
}
.days-left { grid-template-columns: repeat(auto-fit, minmax(6rem, 1fr)) }
.lists { --gap: 2rem }
.lists > :global(section) { padding-top: 0.75rem }
