/* It stays in sight however many members there are to scroll through. */
.decision {
  --tone: var(--honey-text);
  position: sticky;
  bottom: 0;
  display: flex;
  flex-wrap: wrap;
  gap: 0.6rem 1.5rem;
  align-items: center;
  max-height: var(--decision-room);
  overflow-y: auto;
  padding: 0.85rem 1.1rem;
  border: 1px solid color-mix(in oklab, var(--tone) 55%, var(--card));
  border-radius: 0.9rem;
  background: color-mix(in oklab, var(--tone) 9%, var(--card));
  box-shadow: 0 4px 18px rgb(50 35 10 / 0.13);
}

.ready { --tone: var(--supports); }
.held { --tone: var(--objects); }

/* It may name most of the members, and then it scrolls, so that the buttons stay in sight. */
.verdict {
  flex: 1 1 18rem;
  max-height: calc(var(--decision-room) / 2);
  overflow-y: auto;
  overflow-wrap: anywhere;
}

h3 {
  color: var(--tone);
  font-size: 1.2rem;
}

.buttons {
  display: flex;
  flex-wrap: wrap;
  gap: 0.5rem;
}

.buttons button {
  min-height: 2.75rem;
  padding-inline: 1.1rem;
}

.buttons button:not(.primary) {
  border: 1px solid var(--glass-edge);
  background: var(--card);
}

@media (width < 40rem) {
  .decision {
    padding: 0.6rem 0.75rem;
    font-size: 0.85rem;
  }

  h3 {
    font-size: 1.05rem;
  }

  .buttons,
  .buttons button {
    flex: 1 1 auto;
  }
}
