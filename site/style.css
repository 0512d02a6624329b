@import "stet/look";

@palette { color: #37693f; gray: warm }

:root {
  --font-heading: "Iowan Old Style", "Palatino Linotype", Palatino, Charter, Georgia, "Liberation Serif", serif;
  --radius: 0.6rem;
  --font-size: 15px;
  --gutter: max(clamp(0.75rem, 2vw, 1.75rem), 50vw - 42rem);

  --background: light-dark(#faf5ea, #1a1713);
  --card: light-dark(#fffdf8, #25211b);
  --popover: var(--card);
  --secondary: light-dark(#f1e7d3, #342e24);
  --muted: light-dark(#f2ead8, #2f2a22);
  --border: light-dark(#e4d9c3, #3e372c);

  --supports: light-dark(#37693f, #8cc793);
  --aside: light-dark(#526587, #a3b6d9);
  --objects: light-dark(#ab3b26, #f09b88);

  --honey: #f4bd4a;
  --honey-deep: #dd9220;
  --honey-text: light-dark(#8f5a07, #f0bd58);
  --glass: light-dark(#f3f4ee, #302c25);
  --glass-edge: light-dark(#b3a891, #776d5a);
  --lid: light-dark(#8c7f66, #9a8e76);
  --stripes: repeating-linear-gradient(135deg, #4d8a57 0 4px, #86b98a 4px 8px);
}

h1,
h2,
h3,
p {
  margin: 0;
}

h1,
h2,
h3 {
  font-family: var(--font-heading);
}

ul,
ol {
  margin: 0;
  padding: 0;
  list-style: none;
}

dialog h2 {
  font-size: 1.45rem;
  overflow-wrap: anywhere;
}

.eyebrow {
  color: var(--muted-foreground);
  font: 600 0.75rem / 1.8 var(--font-sans);
  letter-spacing: 0.08em;
  text-transform: uppercase;
}

main {
  padding: 1.1rem var(--gutter) 2rem;
}

.screen {
  padding: 0;
}

.screen-heading {
  margin: 0.4rem 0 1.1rem;
}

.screen-heading h2 {
  font-size: 1.9rem;
}

.screen-heading p {
  color: var(--muted-foreground);
}

/* Chooses between today's meeting and the past, within a tab. */
.switch {
  margin-bottom: 0.75rem;
}

.name-and-price {
  display: grid;
  grid-template-columns: minmax(0, 1fr) 8rem;
  gap: 0.75rem;
  align-items: end;
}

.field {
  display: grid;
  gap: 0.4rem;
}

.unreadable {
  margin-bottom: 1rem;
}

/* On a narrow screen, a toast at the bottom would cover the buttons that decide a request. */
@media (width < 60rem) {
  .toasts {
    --toasts-inset: 3.5rem 0.75rem auto auto;
  }
}

/* When a table turns into cards, its longest cell gets a line to itself. */
.shares td:has(.bought),
.earlier td:has(.payers) {
  flex-basis: 100%;
}

@media print {
  :root {
    --background: white;
    color-scheme: light;
  }

  .switch {
    display: none;
  }
}
