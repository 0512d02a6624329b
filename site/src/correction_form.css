/* It keeps its height, so that the buttons don't move as the price is typed. */
.preview {
  min-height: 2lh;
  color: var(--honey-text);
  font: 600 1.1rem / 1.3 var(--font-heading);
  overflow-wrap: anywhere;
}
