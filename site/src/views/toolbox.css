.toolbox { display: grid; gap: 0.9rem }

.choices {
  display: grid;
  gap: 2px;
  padding: 0.35rem;
  border-radius: 16px;
  background: var(--tile);

  button { justify-content: start; gap: 0.6rem; height: 2.4rem; border: 0; background: none; box-shadow: none }
  button:hover:enabled { background: var(--counter) }
  button[aria-pressed="true"] { background: var(--counter); box-shadow: inset 0 0 0 2px var(--primary) }
}

.starts {
  display: flex;
  flex-wrap: wrap;
  gap: 0.3rem;

  small { width: 100% }
  button { flex: 1; padding-inline: 0.4rem }
  .photo { flex-basis: 100% }
}

@media (max-width: 62rem) {
  .toolbox { display: contents }
  .choices { grid-auto-flow: column; grid-auto-columns: 1fr }
  .choices button { justify-content: center; gap: 0.35rem; padding-inline: 0.25rem }
  .starts .photo { flex-basis: auto }

  /* The shades go above the paper, and the rest below, so that a phone shows both at once. */
  .shades { order: -2 }
}

/* Under 360 pixels, the four shades only fit in a row with their labels below their swatches. */
@media (width < 22.5rem) {
  .shades button { flex-direction: column; gap: 0.1rem; height: auto; padding-block: 0.3rem }
}
