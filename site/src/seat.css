.seat {
  --tone: var(--muted-foreground);
  display: grid;
  grid-template: 1fr auto / auto minmax(0, 1fr);
  gap: 0.6rem 0.65rem;
  overflow: hidden;
  padding: 0.7rem 0.7rem 0;
  border: 1px solid var(--border);
  border-radius: 0.8rem;
  background: var(--card);
}

.seat:focus-visible {
  outline: 3px solid var(--honey-deep);
  outline-offset: 1px;
}

.seat[data-stance] {
  border-color: var(--tone);
  background: color-mix(in oklab, var(--tone) 7%, var(--card));
}

.seat[data-stance="supports"] { --tone: var(--supports); }
.seat[data-stance="stands_aside"] { --tone: var(--aside); }
.seat[data-stance="objects"] { --tone: var(--objects); }

.who {
  align-self: center;
  font-variant-numeric: tabular-nums;
  overflow-wrap: anywhere;
}

h3 {
  font-size: 1.1rem;
  line-height: 1.2;
}

.left,
.part {
  font-size: 0.83rem;
  line-height: 1.35;
}

.left {
  color: var(--muted-foreground);
}

/* It keeps its height while it's empty, so that a tap never moves the other buttons. */
.part {
  min-height: 1lh;
  color: var(--tone);
  font-weight: 600;
}

.stances {
  display: grid;
  grid-column: 1 / -1;
  grid-template-columns: repeat(3, 1fr);
  margin: 0 -0.7rem;
  border-top: 1px solid var(--border);
}

button {
  display: grid;
  gap: 0.1rem;
  place-items: center;
  place-content: center;
  min-height: 3rem;
  border-radius: 0;
  color: var(--muted-foreground);
  font-size: 0.72rem;
  outline-offset: -4px;
  touch-action: manipulation;
}

button :global(svg) {
  width: 1.05rem;
  height: 1.05rem;
}

button:hover {
  background: var(--muted);
  color: var(--foreground);
}

button[aria-pressed="true"] {
  background: var(--tone);
  color: var(--card);
  font-weight: 600;
  outline-color: var(--card);
}
