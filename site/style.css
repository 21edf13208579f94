@import "stet/look";

@palette { color: #a3501a; gray: warm }

:root {
  --radius: 12px;
  --font-heading: "Iowan Old Style", "Palatino Linotype", Palatino, Georgia, serif;
  --counter: light-dark(#f6eddd, #211a15);
  --tile: light-dark(#fffaf0, #30261f);
}

html, body { background: var(--counter) }
canvas { display: block; width: 100%; height: auto }
h2 { font: 700 1.35rem var(--font-heading) }
.segmented { background: light-dark(#eadcc3, #171210) }

.page { max-width: 84rem; margin: 0 auto; padding: 0 1.5rem 1.5rem }

.masthead {
  display: flex;
  flex-wrap: wrap;
  gap: 0.75rem 2rem;
  align-items: center;
  justify-content: space-between;
  padding: 1rem 0 1.25rem;

  h1 { font-size: 1.7rem }
  p { margin: 0 }
}

.swatch {
  flex: none;
  width: 1.5rem;
  height: 1.5rem;
  border-radius: 50%;
  box-shadow: inset 0 -2px 3px rgb(60 25 0 / 0.25), 0 0 0 1px light-dark(#0002, #fff4);
}

@media (max-width: 40rem) {
  .page { padding-inline: 0.75rem }
  .masthead h1 { font-size: 1.4rem }
}
