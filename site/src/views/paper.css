.paper {
  position: relative;
  overflow: hidden;
  border-radius: 50%;
  background: #fffefb;
  box-shadow: 0 0 0 1px rgb(90 50 10 / 0.1), 0 6px 22px rgb(90 50 10 / 0.16);
}

canvas { position: relative; cursor: crosshair; touch-action: none }

/* Only the keyboard can reach it, and it shows only then. */
.nib {
  position: absolute;
  width: 3%;
  aspect-ratio: 1;
  border-radius: 50%;
  translate: -50% -50%;
  pointer-events: none;

  &:focus { outline: 3px solid #0b6fb8; outline-offset: 0; box-shadow: 0 0 0 5px #fff }
}

img {
  position: absolute;
  inset: 0;
  width: 100%;
  height: 100%;
  object-fit: cover;
  opacity: 0.45;
  filter: grayscale(1) contrast(1.25);
}

p {
  position: absolute;
  inset: 0;
  display: grid;
  place-content: center;
  margin: 0;
  color: #85705a;
  font: italic 1.3rem var(--font-heading);
}
