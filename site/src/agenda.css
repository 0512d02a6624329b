.agenda {
  display: grid;
  grid-template-columns: minmax(0, 1fr) 19rem;
  gap: 1.5rem;
  align-items: start;
}

aside {
  display: grid;
  grid-template-columns: minmax(0, 1fr);
  gap: 1.25rem;
}

.surplus {
  display: grid;
  gap: 0.4rem;
  padding: 0.9rem 1rem;
  border: 1px solid var(--border);
  border-radius: 0.8rem;
  background: var(--card);
}

.surplus strong {
  font: 600 1.7rem / 1 var(--font-heading);
}

.meter {
  overflow: hidden;
  border-radius: 1rem;
  background: var(--border);
}

.meter div {
  height: 0.6rem;
  background: linear-gradient(90deg, var(--honey-deep), var(--honey));
  transition: width 0.45s ease;
}

.empty-floor {
  display: grid;
  gap: 0.9rem;
  justify-items: center;
  padding: 3.5rem 1.5rem;
  border: 1px dashed var(--glass-edge);
  border-radius: 1rem;
  text-align: center;
}

.empty-floor h2 {
  font-size: 1.9rem;
}

@media (width < 60rem) {
  .agenda {
    grid-template-columns: minmax(0, 1fr);
  }
}
