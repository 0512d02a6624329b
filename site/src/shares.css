.shares {
  max-width: 68rem;
  margin-inline: auto;
  outline: none;
}

header {
  display: flex;
  flex-wrap: wrap;
  gap: 0.5rem 2rem;
  align-items: end;
  justify-content: space-between;
  overflow-wrap: anywhere;
}

.member {
  --jar-width: 1.4rem;
  display: flex;
  gap: 0.7rem;
  align-items: center;
  font: 600 1.1rem var(--font-heading);
  overflow-wrap: anywhere;
  white-space: normal;
}

.bought {
  overflow-wrap: anywhere;
  white-space: normal;
}
