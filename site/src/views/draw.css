.draw {
  display: grid;
  grid-template-columns: 10rem minmax(0, 1fr) minmax(18rem, 25rem);
  gap: 1rem 2rem;
  align-items: start;
}

.toolbox, .result { display: grid; gap: 0.9rem }
.result h2 { margin: 0; text-align: center }

.easel {
  justify-self: center;
  width: min(100%, max(22rem, 100dvh - 10rem));
  text-align: center;

  > p { margin: 0.9rem 0 0 }
}

.choices {
  display: grid;
  gap: 2px;
  padding: 0.35rem;
  border-radius: 16px;
  background: var(--tile);

  button { justify-content: start; gap: 0.6rem; height: 2.4rem; border: 0; background: none; box-shadow: none }
  button:hover:enabled { background: var(--counter) }
  button[aria-pressed="true"] { background: var(--counter); box-shadow: inset 0 0 0 2px var(--primary) }
}

.samples {
  display: flex;
  flex-wrap: wrap;
  gap: 0.3rem;

  small { width: 100% }
  button { flex: 1; padding-inline: 0.4rem }
}

@media (max-width: 62rem) {
  .draw { grid-template-columns: minmax(0, 34rem); justify-content: center }
  .toolbox { display: contents }
  .choices { grid-auto-flow: column; grid-auto-columns: 1fr }
  .choices button { justify-content: center; gap: 0.35rem; padding-inline: 0.25rem }

  /* The shades and the paper come first, so that a phone shows both without scrolling. */
  .shades { order: -2 }
  .easel { order: -1 }
}
