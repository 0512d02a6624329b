header {
  display: flex;
  flex-wrap: wrap;
  gap: 0.25rem 2rem;
  align-items: center;
  padding: 0 var(--gutter);
  border-bottom: 1px solid var(--border);
  background: var(--card);
}

.name {
  --jar-width: 1.55rem;
  display: flex;
  flex: 1 1 0;
  gap: 0.7rem;
  align-items: center;
  min-width: 0;
  padding-block: 0.55rem;
}

hgroup {
  min-width: 0;
}

h1,
hgroup p {
  overflow: hidden;
  text-overflow: ellipsis;
  white-space: nowrap;
}

h1 {
  font-size: 1.3rem;
  line-height: 1.2;
}

hgroup p {
  font-size: 0.8rem;
}

.screens {
  align-self: stretch;
  margin: 0;
  border: 0;
  box-shadow: none;
}

.screens :global([role="tab"]) {
  height: auto;
  min-height: 2.75rem;
}

.tools {
  display: flex;
  flex: 1 1 0;
  justify-content: end;
}

.count {
  min-width: 1.3em;
  padding: 0 0.35em;
  border-radius: 1em;
  background: var(--secondary);
  color: var(--foreground);
  font-size: 0.75rem;
  line-height: 1.5;
}

@media (width < 60rem) {
  header {
    gap: 0 0.5rem;
  }

  .tools {
    flex: none;
  }

  .screens {
    flex-basis: 100%;
    justify-content: space-between;
    order: 1;
    gap: 0;
  }
}

@media (width < 24rem) {
  .screens :global([role="tab"]) {
    gap: 0.2rem;
    font-size: 0.82rem;
  }
}

@media print {
  header {
    display: none;
  }
}
