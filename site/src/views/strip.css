figure { position: relative; margin: 0; color: #fff; container-type: inline-size }

figcaption {
  position: absolute;
  inset: 31% 15% auto;
  margin: 0;
  color: inherit;
  font: italic max(0.85rem, 3.2cqw) / 1.2 var(--font-heading);
  text-align: center;
}

/* The bars are 19 mm apart, on a canvas that's 280 mm across. */
.numbers {
  position: absolute;
  inset: 62.5% calc((100% - 100% * 190 / 280) / 2) auto;
  display: grid;
  grid-auto-columns: 1fr;
  grid-auto-flow: column;
  justify-items: center;
  font-size: 3.2cqw;
  font-weight: 700;

  span { width: 5.6cqw; border-radius: 50%; line-height: 5.6cqw; text-align: center }
  .chosen { background: #fff; color: #2b5467 }
}

.steps { gap: 1.4rem; margin-block: 0.5rem }
.steps li p { margin-bottom: 0.6rem }

.picker {
  display: flex;
  gap: 0.6rem;
  align-items: center;

  .segmented { flex: 1; min-width: 0 }
  button { flex: 1; min-width: 0; padding-inline: 0 }
}
