@import "stet/look";

@palette { color: #9c4a16; gray: warm }

:root {
  --radius: 12px;
  --secondary: light-dark(#fffaf0, #352a22);
  --font-heading: "Iowan Old Style", "Palatino Linotype", Palatino, Georgia, serif;
  --counter: light-dark(#f6eddd, #211a15);
  --tile: light-dark(#fffaf0, #30261f);
}

html, body { background: var(--counter) }
canvas { display: block; width: 100%; height: auto }
h2 { font: 700 1.35rem var(--font-heading) }
.segmented { background: light-dark(#eee1ca, #171210) }
.segmented [aria-pressed="true"] { background: light-dark(#fff, #524236) }

/* A warning can make the page long enough to scroll, which mustn't move the paper under the pen. */
html:has(.page) { scrollbar-gutter: stable }

.page { max-width: 84rem; margin: 0 auto; padding: 0 1.5rem 1.5rem; outline: none }

.masthead {
  display: flex;
  flex-wrap: wrap;
  gap: 0.75rem 2rem;
  align-items: center;
  justify-content: space-between;
  padding: 1rem 0 1.25rem;

  h1 { font-size: 1.7rem }
  p { margin: 0 }
}

.masthead [role="tablist"] {
  gap: 0.25rem;
  padding: 0.3rem;
  border: 0;
  border-radius: 2rem;
  background: var(--tile);
  box-shadow: none;
}

.masthead [role="tab"] {
  height: 2.4rem;
  padding: 0 1.1rem;
  border: 0;
  border-radius: 2rem;
  box-shadow: none;

  &[aria-selected="true"] { background: var(--primary); color: var(--primary-foreground) }
}

/* A screen that has a large picture, and a column of words beside it. */
.spread {
  display: grid;
  grid-template-columns: minmax(0, max(24rem, 100dvh - 11rem)) minmax(19rem, 27rem);
  gap: 1rem 3.5rem;
  align-items: center;
  justify-content: center;

  > section { display: grid; gap: 0.9rem; min-width: 0 }
  :where(h2, p, ol) { margin: 0 }
}

/* The canvas is 28 cm across, and the floor of the pan is 26. */
.pan {
  position: relative;

  > canvas { position: relative }

  &::before {
    content: "";
    position: absolute;
    inset: 2.5%;
    border-radius: 50%;
    background:
      radial-gradient(closest-side, #433e3c, #2f2c2b 83%, #171515 97.5%, transparent 97.9%),
      linear-gradient(135deg, #8a837d, #272423);
    box-shadow: 4px 8px 16px rgb(20 10 0 / 0.35);
  }
}

.figures {
  display: grid;
  grid-auto-columns: 1fr;
  grid-auto-flow: column;
  margin: 0;
  padding: 0.6rem 0;
  border-radius: 16px;
  background: var(--tile);
  text-align: center;

  dt { color: var(--muted-foreground); font-size: 0.8rem }
  dd { margin: 0; font: 700 1.5rem var(--font-heading); font-variant-numeric: lining-nums }
}

.steps {
  display: grid;
  gap: 0.7rem;
  padding: 0;
  font-size: 1.05rem;
  list-style: none;
  counter-reset: step;

  > li { position: relative; margin: 0; padding-inline-start: 2.4rem; counter-increment: step }

  > li::before {
    content: counter(step);
    position: absolute;
    inset-inline-start: 0;
    width: 1.6rem;
    border-radius: 50%;
    background: #e2a54c;
    color: #3a1c08;
    font-size: 0.9rem;
    font-weight: 700;
    line-height: 1.6rem;
    text-align: center;
  }
}

button.large { height: 3rem; padding-inline: 1.5rem; font-size: 1.05rem }

.swatch {
  flex: none;
  width: 1.5rem;
  height: 1.5rem;
  border-radius: 50%;
  box-shadow: inset 0 -2px 3px rgb(60 25 0 / 0.25), 0 0 0 1px light-dark(#0002, #fff4);
}

@media (max-width: 52rem) {
  .spread { grid-template-columns: minmax(0, 32rem) }
}

@media (max-width: 40rem) {
  .masthead [role="tablist"] { width: 100% }
  .masthead [role="tab"] { flex: auto; padding-inline: 0.4rem }
  .page { padding-inline: 0.75rem }
  .masthead h1 { font-size: 1.4rem }
}
