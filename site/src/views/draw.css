.draw {
  display: grid;
  grid-template-columns: 10rem minmax(0, 1fr) minmax(18rem, 25rem);
  gap: 1rem 2rem;
  align-items: start;
}

.result { display: grid; gap: 0.65rem }
.result h2 { margin: 0; text-align: center }

/* The plate gives way in a short window, so that the choices under it stay in view. */
.serving { justify-self: center; width: min(100%, max(17rem, 100dvh - 27.25rem)) }

.easel {
  justify-self: center;
  width: min(100%, max(22rem, 100dvh - 10rem));
  text-align: center;

  > p { margin: 0.9rem 0 0 }
}

.easel-drop { padding: 0; border: 0; border-radius: 50%; background: none }
.onward { display: flex; gap: 0.5rem }
.onward .primary { flex: 1 }

@media (max-width: 62rem) {
  .draw { grid-template-columns: minmax(0, 34rem); gap: 0.6rem; justify-content: center }
  .easel { order: -1 }
  .result { margin-top: 1.25rem }
}
