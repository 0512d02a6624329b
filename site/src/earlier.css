.earlier {
  margin-top: 2.5rem;
  outline: none;
}

.title {
  font: 600 1.1rem var(--font-heading);
  overflow-wrap: anywhere;
}

.payers {
  overflow-wrap: anywhere;
}

h2 {
  outline: none;
}

dialog ul {
  font-variant-numeric: tabular-nums;
  white-space: normal;
}

li {
  display: flex;
  gap: 0.75rem;
  justify-content: space-between;
  overflow-wrap: anywhere;
}

li > :last-child {
  flex: none;
}

time {
  white-space: nowrap;
}

.withdrawn {
  display: block;
  color: var(--objects);
  font-size: 0.85rem;
  line-height: 1.25;
  white-space: normal;
}
