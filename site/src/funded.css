.receipts {
  display: grid;
  grid-template-columns: repeat(auto-fill, minmax(min(20rem, 100%), 1fr));
  gap: 1rem;
  align-items: start;
  outline: none;
}

.receipt {
  display: grid;
  grid-template-columns: minmax(0, 1fr);
  gap: 0.6rem;
  padding: 1rem 1.1rem 0.8rem;
  border: 1px solid var(--border);
  border-radius: 0.8rem;
  background: var(--card);
  font-variant-numeric: tabular-nums;
}

.receipt header {
  display: flex;
  gap: 1rem;
  align-items: baseline;
  justify-content: space-between;
}

.buttons {
  padding-bottom: 0.7rem;
  border-bottom: 1px dashed var(--glass-edge);
}

h3,
strong {
  font: 600 1.25rem / 1.25 var(--font-heading);
}

h3,
small,
p {
  overflow-wrap: anywhere;
}

strong {
  color: var(--honey-text);
}

.receipt ul {
  display: grid;
  grid-template-columns: fit-content(40%) 1fr auto;
  gap: 0.2rem 0.8rem;
}

.receipt li {
  display: grid;
  grid-column: 1 / -1;
  grid-template-columns: subgrid;
  align-items: center;
  overflow-wrap: anywhere;
}

.receipt li > :last-child {
  text-align: end;
}

.bar {
  overflow: hidden;
  border-radius: 1rem;
  background: var(--muted);
}

.bar div {
  height: 0.55rem;
  background: var(--stripes);
}
