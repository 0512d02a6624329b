.minutes {
  max-width: 50rem;
  margin-inline: auto;
  outline: none;
}

/* The notice stays in view, and the paper has aged, however far down the minutes are read. */
@media screen {
  .closed {
    position: sticky;
    top: 0.5rem;
    z-index: 1;
    background: color-mix(in srgb, var(--honey) 25%, var(--card));
  }

  .past :global(article) {
    background: var(--muted);
    box-shadow: none;
  }
}

.closed {
  margin-bottom: 0.75rem;
}

.date {
  color: var(--primary-text);
  font-weight: 600;
  text-decoration: underline;
}
