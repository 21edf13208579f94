/* The guide is a picture and a section of words and buttons, and the picture gives way to the
   words. They're side by side, unless the last block below stacks them. A media query can't read
   a variable, so those that have 19.5rem mean --least-words-height. */
.guide {
  /* The least room in which the longest words and all the buttons fit. */
  --least-words-width: 21rem;
  --least-words-height: 19.5rem;
  --least-poured-height: 3.5rem;
  --edge: 1.5rem;
  --between: 2.5rem;
  --amber: #ffb45e;
  --on-amber: #2b1405;
  --faint: #d9c8b0;
  display: grid;
  grid-template-columns:
    min(100dvh, 56vw, 100% - var(--least-words-width) - var(--between))
    minmax(0, 30rem);
  gap: 0 var(--between);
  place-content: center;
  align-items: center;
  min-height: 100dvh;
  padding: 0 var(--edge);
  background: #1b1512;
  color: #fbf3e4;
  transition: background 0.3s;
}

.flipped { background: #7a3410 }

/* The words. */

section { display: flex; flex-direction: column; gap: min(1.5dvh, 0.75rem); container-type: inline-size }
section > * { flex-shrink: 0 }
h1, p { margin: 0 }
h1 { --size: clamp(1.6rem, 5.5vmin, 2.7rem); font-size: var(--size) }
.flipped h1 { font-size: clamp(2.5rem, 11vmin, 5.5rem) }

/* One as long as "100 of 150" shrinks to stay on its line. Its letters average under 0.59em, so a
   size of 170cqw divided among them keeps it within the section's 100cqw. */
.figure {
  color: var(--amber);
  font-size: min(clamp(3rem, 15vmin, 7.5rem), 170cqw / var(--letters));
  font-weight: 700;
  font-variant-numeric: tabular-nums;
  line-height: 1;
}

.hint { flex-grow: 1; min-height: 2lh; font-size: clamp(1rem, 3vmin, 1.4rem); line-height: 1.3 }

/* Its line is kept for it, so that no button moves when it arrives. */
.too-far { min-height: 1lh; font-size: clamp(0.8rem, min(3.6vmin, 4cqw), 1.15rem); font-weight: 700; line-height: 1.7 }
.too-far p { border-radius: 0.5rem; background: #ffd9cf; color: #7d1500; text-align: center }

progress { width: 100% }
.outlook { display: flex; gap: 1rem; justify-content: space-between; min-height: 1lh; color: var(--faint) }
.outlook span + span { flex: none }

/* The buttons. */

.controls { display: flex; gap: 0.6rem; margin-top: 0.5rem }
.controls button { padding-inline: 5cqw }
.controls :is(.primary, .pause) { flex: 1 }
.primary { background: var(--amber); color: var(--on-amber) }

/* Poured, and the rest of the guide while it shows, which is `.waits`. */

#poured { height: clamp(var(--least-poured-height), 10dvh, 6rem); font-size: 1.7rem; font-weight: 700 }
#poured.idle { background: #54402e; color: var(--faint) }
.waits :is(.picture, #poured) { cursor: pointer }

/* Its height is set, so that Poured keeps its place however the words above it wrap. */
.waits section { justify-content: flex-end; height: clamp(var(--least-words-height), 100dvh - 1rem, 36rem) }

/* A finger that scrolls, zooms or selects would interrupt a press, even another finger's. */
.waits, .waits :is(.picture, #poured) {
  --gestures: none;
  touch-action: var(--gestures);
  user-select: var(--gestures);
}

/* A window that's too small for the guide has to scroll, which it then can from the words. Stacked,
   the guide needs 34rem: 19.5 for the words, 3.5 for Poured, 9 for the picture, and its padding. */
@media (width < 20rem), (height < 19.5rem), (width < 30rem) and (height < 34rem) {
  .waits { --gestures: auto }
}

/* The plea for sound. */

/* It's out of the flow, so that no button moves under the finger that removes it. */
.silence { position: fixed; inset: 0 0 auto; pointer-events: none }

/* It fades in, since a speaker that's allowed still takes a moment to start. */
.silence p {
  padding: 0.4rem;
  background: var(--amber);
  color: var(--on-amber);
  font-size: clamp(0.95rem, 3vmin, 1.4rem);
  font-weight: 700;
  text-align: center;
  animation: fade-in 0.2s 0.3s backwards;
}

@keyframes fade-in { from { opacity: 0 } }

/* Other shapes of window. */

/* A phone that's held sideways has no room to spare, so the margins, gaps and small print shrink. */
@media (width >= 30rem) and (height < 30rem) {
  .guide { --edge: 0.75rem; --between: 1rem }
  section { gap: 0.25rem }
  .outlook { font-size: 0.875rem; line-height: 1.25 }
  .controls { margin-top: 0.25rem }

  /* The headline can be at the very top, so the plea goes over the picture alone. */
  .silence { width: 44vw }
}

/* An upright or narrow window stacks the picture over the words. They have room to wrap without
   moving the buttons, which grows with their size, and the picture takes what's left. */
@media (orientation: portrait), (width < 30rem) {
  .guide {
    --usual-words-height: max(var(--least-words-height), 13rem + 29vmin, 60vmin);
    --words-height: var(--usual-words-height);
    grid-template-columns: minmax(0, min(100%, max(var(--least-words-width), 58dvh)));
    padding: 0.5rem 0.75rem 1rem;
  }

  .guide.waits { --words-height: calc(var(--usual-words-height) + max(var(--least-poured-height), 10dvh)) }
  .picture { width: min(100%, max(9rem, 100dvh - var(--words-height) - 1.5rem)); margin-inline: auto }
  section { gap: 0.4rem; min-height: var(--words-height); text-align: center }
  .waits section { height: var(--words-height) }
  h1 { font-size: min(var(--size), 8cqw) }
  .outlook { text-align: start }
}
