.help {
  width: min(36rem, 100% - 2rem);
  max-width: none;
}

h2 {
  outline: none;
}

figure {
  margin: 0;
}

figcaption {
  margin-top: 0.6rem;
  color: var(--muted-foreground);
}

.jars {
  display: grid;
  grid-template-columns: repeat(4, 1fr);
}

.sample {
  display: grid;
  gap: 0.3rem;
  justify-items: center;
  font-size: 0.85rem;
}

li + li {
  margin-top: 0.35rem;
}
