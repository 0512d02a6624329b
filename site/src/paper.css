.tools {
  --gap: 0.5rem;
  align-items: end;
  margin-bottom: 0.75rem;
}

article {
  display: grid;
  grid-template-columns: minmax(0, 1fr);
  gap: 1.25rem;
  padding: clamp(1.1rem, 5vw, 3rem);
  border: 1px solid var(--border);
  border-radius: 0.3rem;
  background: var(--card);
  box-shadow: 0 6px 24px rgb(50 35 10 / 0.08);
  font: 1.1rem / 1.5 var(--font-heading);
  overflow-wrap: anywhere;
}

article :global(h2) {
  font-size: 1.8rem;
}

article :global(h3) {
  margin-bottom: 0.6rem;
  padding-bottom: 0.2rem;
  border-bottom: 1px solid var(--border);
  color: var(--honey-text);
  font-size: 1.25rem;
  break-after: avoid;
}

@media print {
  .tools {
    display: none;
  }

  article {
    display: block;
    padding: 0;
    border: 0;
    background: none;
    box-shadow: none;
  }

  article > :global(*) {
    margin-bottom: 1.25rem;
  }
}
