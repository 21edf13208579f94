.guide {
  display: grid;
  grid-template-columns: min(100dvh, 56vw) minmax(0, 30rem);
  gap: 0 2.5rem;
  place-content: center;
  align-items: center;
  min-height: 100dvh;
  padding: 0 1.5rem;
  background: #1b1512;
  color: #fbf3e4;
  transition: background 0.3s;
}

.flipped { background: #7a3410 }
section { display: flex; flex-direction: column; gap: min(1.5dvh, 0.75rem) }
h1, p { margin: 0 }
h1 { font-size: clamp(1.6rem, 5.5vmin, 2.7rem) }
.flipped h1 { font-size: clamp(2.5rem, 11vmin, 5.5rem) }

.figure {
  color: #ffb45e;
  font-size: clamp(3rem, 15vmin, 7.5rem);
  font-weight: 700;
  font-variant-numeric: tabular-nums;
  line-height: 1;
}

.hint { flex: 1; min-height: 2lh; font-size: clamp(1rem, 3vmin, 1.4rem); line-height: 1.3 }

/* Its line is kept for it, so that no button moves when it arrives. */
.too-far { min-height: 1lh; font-size: clamp(0.85rem, 3.6vmin, 1.15rem); font-weight: 700; line-height: 1.7 }
.too-far p { border-radius: 0.5rem; background: #ffd9cf; color: #7d1500; text-align: center }

progress { width: 100% }
.outlook { display: flex; gap: 1rem; justify-content: space-between; min-height: 1lh; color: #d9c8b0 }
.outlook span + span { flex: none }
.controls { display: flex; gap: 0.6rem; margin-top: 0.5rem }
.controls :is(.primary, .pause) { flex: 1 }
.primary { background: #ffb45e; color: #2b1405 }

#poured { flex: none; height: clamp(3.5rem, 10dvh, 6rem); font-size: 1.7rem; font-weight: 700 }
.waits :is(.picture, #poured) { cursor: pointer; touch-action: none; user-select: none }
#poured.idle { background: #54402e; color: #d9c8b0 }

/* A finger that scrolls or zooms interrupts all the others. Only a tiny window has to scroll. */
@media (min-width: 20rem) and (min-height: 20rem) {
  .waits { touch-action: none; user-select: none }
}

/* Its height is set, so that Poured keeps its place however the words above it wrap. */
.waits section { min-height: min(100dvh - 1rem, 36rem) }

/* It's out of the flow, so that no button moves under the finger that removes it. */
.silence { position: fixed; inset: 0 0 auto; pointer-events: none }

/* It fades in, since a speaker that's allowed still takes a moment to start. */
.silence p {
  padding: 0.4rem;
  background: #ffb45e;
  color: #2b1405;
  font-size: clamp(0.95rem, 3vmin, 1.4rem);
  font-weight: 700;
  text-align: center;
  animation: fade-in 0.2s 0.3s backwards;
}

@keyframes fade-in { from { opacity: 0 } }

/* The words have room to wrap without moving the buttons, and the picture takes what's left. */
@media (orientation: portrait) {
  .guide {
    --words: max(19.5rem, 60vmin);
    grid-template-columns: minmax(0, min(100%, 58dvh));
    padding: 0.5rem 0.75rem 1rem;
  }

  .picture { width: min(100%, max(10rem, 100dvh - var(--words) - 1.5rem)); margin-inline: auto }
  .guide.waits { --words: calc(max(19.5rem, 60vmin) + 10dvh) }
  section, .waits section { gap: 0.4rem; min-height: var(--words); text-align: center }
  .outlook { text-align: start }
}
