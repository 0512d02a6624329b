.minutes {
  max-width: 50rem;
  margin-inline: auto;
}

.tools {
  --gap: 0.5rem;
  justify-content: end;
  margin-bottom: 0.75rem;
}

article {
  display: grid;
  gap: 1.25rem;
  padding: clamp(1.1rem, 5vw, 3rem);
  border: 1px solid var(--border);
  border-radius: 0.3rem;
  background: var(--card);
  box-shadow: 0 6px 24px rgb(50 35 10 / 0.08);
  font: 1.1rem / 1.5 var(--font-heading);
  overflow-wrap: anywhere;
}

h2 {
  font-size: 1.8rem;
}

h3 {
  margin-bottom: 0.6rem;
  padding-bottom: 0.2rem;
  border-bottom: 1px solid var(--border);
  color: var(--honey-text);
  font-size: 1.25rem;
  break-after: avoid;
}

li {
  margin: 0 0 0.7rem;
  break-inside: avoid;
}

.headline {
  font-weight: 600;
}

.numbered {
  padding-inline-start: 1.8rem;
  list-style: decimal;
}

.brief {
  columns: 16rem;
}

.brief li {
  margin-bottom: 0.1rem;
}

.brief .headline {
  font-weight: 400;
}

@media print {
  .tools {
    display: none;
  }

  article {
    display: block;
    padding: 0;
    border: 0;
    background: none;
    box-shadow: none;
  }

  article > * {
    margin-bottom: 1.25rem;
  }
}
