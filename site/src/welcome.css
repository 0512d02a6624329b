section {
  display: flex;
  flex-wrap: wrap;
  gap: 0.3rem 1rem;
  align-items: center;
  justify-content: space-between;
  padding: 0.5rem var(--gutter);
  background: color-mix(in oklab, var(--honey) 26%, var(--background));
  font-size: 0.93rem;
}

p {
  flex: 1 1 24rem;
}

.row {
  --gap: 0.4rem;
  margin-inline-start: auto;
}

.start {
  border: 1px solid var(--honey-deep);
  background: var(--card);
}

@media print {
  section {
    display: none;
  }
}
