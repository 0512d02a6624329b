.discussion {
  max-width: 50rem;
  margin-inline: auto;
  outline: none;
}

section {
  display: grid;
  gap: 0.5rem;
  margin-bottom: 1.5rem;
}

article {
  display: grid;
  gap: 0.35rem;
  padding: 0.85rem 1.1rem;
  border: 1px solid var(--border);
  border-radius: 0.8rem;
  background: var(--card);
  overflow-wrap: anywhere;
}

article header {
  display: flex;
  gap: 0.2rem 0.7rem;
  align-items: baseline;
}

h4 {
  margin: 0;
  font: 600 1.2rem / 1.3 var(--font-heading);
}

article header span {
  flex: none;
}

.badge {
  margin-inline-start: auto;
}
