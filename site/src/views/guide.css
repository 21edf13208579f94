/* The picture gives way, so that the words and buttons always have 21rem. */
.guide {
  --edge: 1.5rem;
  --between: 2.5rem;
  display: grid;
  grid-template-columns: min(100dvh, 56vw, 100% - 21rem - var(--between)) minmax(0, 30rem);
  gap: 0 var(--between);
  place-content: center;
  align-items: center;
  min-height: 100dvh;
  padding: 0 var(--edge);
  background: #1b1512;
  color: #fbf3e4;
  transition: background 0.3s;
}

.flipped { background: #7a3410 }
section { display: flex; flex-direction: column; gap: min(1.5dvh, 0.75rem); container-type: inline-size }
section > * { flex-shrink: 0 }
h1, p { margin: 0 }
h1 { font-size: clamp(1.6rem, 5.5vmin, 2.7rem) }
.flipped h1 { font-size: clamp(2.5rem, 11vmin, 5.5rem) }

/* One as long as "100 of 150" shrinks to stay on its line. */
.figure {
  color: #ffb45e;
  font-size: min(clamp(3rem, 15vmin, 7.5rem), 170cqw / var(--letters));
  font-weight: 700;
  font-variant-numeric: tabular-nums;
  line-height: 1;
}

.hint { flex-grow: 1; min-height: 2lh; font-size: clamp(1rem, 3vmin, 1.4rem); line-height: 1.3 }

/* Its line is kept for it, so that no button moves when it arrives. */
.too-far { min-height: 1lh; font-size: clamp(0.8rem, min(3.6vmin, 4cqw), 1.15rem); font-weight: 700; line-height: 1.7 }
.too-far p { border-radius: 0.5rem; background: #ffd9cf; color: #7d1500; text-align: center }

progress { width: 100% }
.outlook { display: flex; gap: 1rem; justify-content: space-between; min-height: 1lh; color: #d9c8b0 }
.outlook span + span { flex: none }
.controls { display: flex; gap: 0.6rem; margin-top: 0.5rem }
.controls button { padding-inline: 5cqw }
.controls :is(.primary, .pause) { flex: 1 }
.primary { background: #ffb45e; color: #2b1405 }

#poured { height: clamp(3.5rem, 10dvh, 6rem); font-size: 1.7rem; font-weight: 700 }
.waits :is(.picture, #poured) { cursor: pointer; touch-action: none; user-select: none }
#poured.idle { background: #54402e; color: #d9c8b0 }

/* A finger that scrolls or zooms interrupts all the others. Only a tiny window has to scroll. */
@media (width >= 20rem) and (height >= 34rem), (width >= 30rem) and (height >= 19.5rem) {
  .waits { touch-action: none; user-select: none }
}

/* Its height is set, so that Poured keeps its place however the words above it wrap. */
.waits section { justify-content: flex-end; height: clamp(19.5rem, 100dvh - 1rem, 36rem) }

/* It's out of the flow, so that no button moves under the finger that removes it. */
.silence { position: fixed; inset: 0 0 auto; pointer-events: none }

/* It fades in, since a speaker that's allowed still takes a moment to start. */
.silence p {
  padding: 0.4rem;
  background: #ffb45e;
  color: #2b1405;
  font-size: clamp(0.95rem, 3vmin, 1.4rem);
  font-weight: 700;
  text-align: center;
  animation: fade-in 0.2s 0.3s backwards;
}

@keyframes fade-in { from { opacity: 0 } }

/* A phone that's held sideways has no room to spare, so the plea for sound goes over the picture. */
@media (width >= 30rem) and (height < 30rem) {
  .guide { --edge: 0.75rem; --between: 1rem }
  section { gap: 0.25rem }
  .outlook { font-size: 0.875rem; line-height: 1.25 }
  .controls { margin-top: 0.25rem }
  .silence { width: 44vw }
}

/* The words have room to wrap without moving the buttons, and the picture takes what's left. */
@media (orientation: portrait), (width < 30rem) {
  .guide {
    --usual-words: max(19.5rem, 13rem + 29vmin, 60vmin);
    --words: var(--usual-words);
    grid-template-columns: minmax(0, min(100%, max(21rem, 58dvh)));
    padding: 0.5rem 0.75rem 1rem;
  }

  .picture { width: min(100%, max(9rem, 100dvh - var(--words) - 1.5rem)); margin-inline: auto }
  .guide.waits { --words: calc(var(--usual-words) + max(3.5rem, 10dvh)) }
  section { gap: 0.4rem; min-height: var(--words); text-align: center }
  .waits section { height: var(--words) }
  h1 { font-size: min(clamp(1.6rem, 5.5vmin, 2.7rem), 8cqw) }
  .outlook { text-align: start }
}
