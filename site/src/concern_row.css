.concern {
  --tone: var(--aside);
  display: flex;
  gap: 0.5rem;
  align-items: center;
  min-height: 2.1rem;
}

.concern[data-stance="objects"] {
  --tone: var(--objects);
}

.concern > :global(svg),
strong {
  flex: none;
  color: var(--tone);
}

p {
  flex: 1;
  overflow-wrap: anywhere;
}

button {
  flex: none;
}
