.jar {
  flex: none;
  width: var(--jar-width, 3.1rem);
}

/* The lid. */
.jar::before {
  content: "";
  display: block;
  width: 74%;
  aspect-ratio: 9 / 2;
  margin: 0 auto 1px;
  border-radius: 3px 3px 1px 1px;
  background: repeating-linear-gradient(90deg, var(--lid) 0 3px, var(--glass-edge) 3px 4px);
}

.glass {
  position: relative;
  display: flex;
  flex-direction: column;
  justify-content: end;
  aspect-ratio: 3 / 4;
  overflow: hidden;
  border: 2px solid var(--glass-edge);
  border-radius: 24% 24% 16% 16% / 16% 16% 12% 12%;
  background: var(--glass);
}

/* A glint down one side. */
.glass::after {
  content: "";
  position: absolute;
  inset: 14% auto 22% 13%;
  width: 7%;
  border-radius: 1rem;
  background: rgb(255 255 255 / 0.45);
}

.paying,
.keeping {
  flex: none;
}

.paying {
  background: var(--stripes);
}

.keeping {
  background: linear-gradient(var(--honey), var(--honey-deep));
}

@media (prefers-reduced-motion: no-preference) {
  .paying,
  .keeping {
    transition: height 0.45s ease;
  }
}
