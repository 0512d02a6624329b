section {
  display: flex;
  gap: 1rem;
  align-items: center;
  justify-content: space-between;
  padding: 0.5rem var(--gutter);
  background: color-mix(in oklab, var(--honey) 26%, var(--background));
  font-size: 0.93rem;
}

button {
  flex: none;
  border: 1px solid var(--honey-deep);
  background: var(--card);
}

@media print {
  section {
    display: none;
  }
}
