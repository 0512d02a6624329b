.offers {
  --gap: 0.5rem;
  flex-basis: 100%;
  min-width: 0;
}

.offers button {
  max-width: 100%;
  height: auto;
  padding-block: 0.35rem;
  border: 1px solid var(--honey-deep);
  background: var(--card);
  text-align: start;
  white-space: normal;
  overflow-wrap: anywhere;
}

.offers button:hover {
  background: color-mix(in oklab, var(--honey) 25%, var(--card));
}
