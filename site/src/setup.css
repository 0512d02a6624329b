.pair {
  display: grid;
  grid-template-columns: repeat(2, minmax(0, 1fr));
  gap: 0.75rem;
}

/* It keeps its height, so that the buttons don't move as the names are typed. */
.division {
  min-height: 2lh;
  color: var(--honey-text);
  font: 600 1.1rem / 1.3 var(--font-heading);
}
