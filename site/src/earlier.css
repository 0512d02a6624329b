.earlier {
  margin-top: 2.5rem;
}

.title {
  font: 600 1.1rem var(--font-heading);
  overflow-wrap: anywhere;
}

.payers {
  overflow-wrap: anywhere;
}

.payers ul {
  columns: 15rem;
  column-gap: 2rem;
  margin-top: 0.4rem;
  font-variant-numeric: tabular-nums;
}

.payers li {
  display: flex;
  gap: 0.75rem;
  justify-content: space-between;
  break-inside: avoid;
}

.payers li > :last-child {
  flex: none;
}

.withdrawn {
  display: block;
  color: var(--objects);
  font-size: 0.85rem;
  line-height: 1.25;
  white-space: normal;
}
