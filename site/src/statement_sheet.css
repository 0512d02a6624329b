.statements {
  max-width: 50rem;
  margin-inline: auto;
}

.whose {
  flex: 1 1 14rem;
  min-width: 0;
}

section {
  break-inside: avoid;
}

dl {
  display: block;
  margin: 0;
}

dl > div {
  display: flex;
  gap: 1rem;
  justify-content: space-between;
}

dl > :last-child {
  margin-top: 0.25rem;
  border-top: 1px dashed var(--glass-edge);
  font-weight: 600;
}

dt,
dd {
  margin: 0;
  color: inherit;
  font: inherit;
}

dd {
  flex: none;
  font-variant-numeric: tabular-nums;
}
