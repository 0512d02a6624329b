.floor {
  --decision-room: 45dvh;
  display: grid;
  grid-template-columns: minmax(0, 1fr);
  gap: 0.75rem;
}

/* Whatever takes the focus is scrolled clear of the bar that decides the request. */
.floor :global(:is(.tally button, .seat, .seat button, .concern button)) {
  scroll-margin-block: 1rem calc(var(--decision-room) + 0.5rem);
}

header {
  display: flex;
  flex-wrap: wrap;
  gap: 0 2rem;
  align-items: end;
  justify-content: space-between;
  overflow-wrap: anywhere;
  scroll-margin-top: 1rem;
}

header > div:first-child {
  flex: 1 1 20rem;
}

h2,
.price {
  font: 600 clamp(1.6rem, 2.7vw, 2.3rem) / 1.15 var(--font-heading);
}

.price {
  color: var(--honey-text);
}

.note {
  margin-top: 0.2rem;
  color: var(--muted-foreground);
}

.tally,
.tally ul {
  display: flex;
  flex-wrap: wrap;
  gap: 0.2rem 1rem;
  align-items: center;
}

.tally {
  justify-content: space-between;
  padding-top: 0.5rem;
  border-top: 1px solid var(--border);
  font-size: 0.85rem;
}

.tally li::before {
  content: "";
  display: inline-block;
  width: 0.55rem;
  height: 0.55rem;
  margin-right: 0.35rem;
  border-radius: 50%;
  background: var(--tone, var(--glass-edge));
}

.supports { --tone: var(--supports); }
.aside { --tone: var(--aside); }
.objects { --tone: var(--objects); }

.seats {
  display: grid;
  grid-template-columns: repeat(auto-fill, minmax(10rem, 1fr));
  gap: 0.6rem;
}
