.concern {
  --tone: var(--aside);
  display: flex;
  flex-wrap: wrap;
  gap: 0.2rem 0.5rem;
  justify-content: end;
  align-items: center;
  min-height: 2.1rem;
}

.concern[data-stance="objects"] {
  --tone: var(--objects);
}

.concern > :global(svg),
strong {
  flex: none;
  color: var(--tone);
}

p {
  flex: 1 1 17rem;
  overflow-wrap: anywhere;
}

button {
  flex: none;
}
