li {
  margin: 0 0 0.7rem;
  break-inside: avoid;
}

.headline {
  font-weight: 600;
}

.numbered {
  padding-inline-start: 1.8rem;
  list-style: decimal;
}

.brief {
  columns: 16rem;
}

.brief li {
  margin-bottom: 0.1rem;
}

.brief .headline {
  font-weight: 400;
}
