section {
  display: grid;
  grid-template-columns: minmax(0, 1fr);
  gap: 0.35rem;
}

header {
  display: flex;
  align-items: center;
  justify-content: space-between;
}

.request {
  display: flex;
  flex: 1;
  gap: 0.5rem;
  align-items: center;
  min-width: 0;
}

.request[data-stage="held"],
.request[data-stage="set_aside"] {
  margin-bottom: 0.3rem;
  padding: 0.2rem 0.4rem 0.2rem 0.7rem;
  border-left: 3px solid var(--glass-edge);
}

.request[data-stage="held"] {
  border-color: var(--objects);
}

.title {
  flex: 1;
  line-height: 1.3;
  overflow-wrap: anywhere;
}

.cost {
  color: var(--muted-foreground);
  font-variant-numeric: tabular-nums;
}
