.offers {
  --gap: 0.5rem;
  margin-top: 0.5rem;
}

.offers button {
  height: auto;
  padding-block: 0.35rem;
  border: 1px solid var(--honey-deep);
  background: var(--card);
  text-align: start;
  white-space: normal;
}

.offers button:hover {
  background: color-mix(in oklab, var(--honey) 25%, var(--card));
}
