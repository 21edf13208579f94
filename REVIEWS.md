# Reviews

## 2027-01-09, at d3d6aa8

I found two bugs, both in how the page takes keys, and none in the plan, the times or the warnings.

### What I tried

I built the page and drove it in Chromium, with a mouse, keys and emulated touch. A sleep was a jump
of the clock. I had no real phone, screen reader or stove.

- 70 whole runs on random drawings and settings, 49 with Wait for me and 21 with Keep time, with
  sleeps, pauses and a clock that's set back. The order and number of the calls, the flip and
  "Cooking too far" agreed with my own sums, and so did "Get ready" under Wait for me.
- Each sample as a cut-out and a round, on each shade. In a test of the rules, 150 drawings of many
  small strokes: the cut-out went behind all of each.
- Double clicks on Start and Carry on, reloads during a pour, a wait and the flip, and a clock that
  jumps by a day, a year or over 50 years.
- The same dot twice, a drag off the paper, erasing and undoing, replacing a drawing and getting it
  back with a second tab open, full storage, and a photo that isn't one.
- A 600-point spiral and a 70-turn scribble as patches, the chef's first 40 seconds on a processor
  slowed six times, and four sizes of screen, from 320 wide.

Places below are in millimeters from the middle, and settings are the defaults unless they're named.

### Bugs

**1. Pressing Space or Enter "for sound" pauses the timer, or ends it.**

- Input: Lace, with a dark line from (40, -62) to (40, 63) and a golden one from (40, 0) to (65, 0).
  Start Keep time, and reload during the first wait. The guide says "Touch the screen or press a key
  for sound". Press Space.
- Right answer: the sound comes back, and the timer goes on. The cook did only what the guide asked,
  and never chose a button. README.md already has that first key not count on Sound or on Poured.
- What it did: it went to "Paused", with no chime, while the pan would go on cooking. With the clock
  five minutes on, it had called neither the golden line nor the flip. Enter pauses it too.
- With Wait for me, reload at "Flip!, 0:43" and press Space at the same message. The timer ended
  with no question and went back to the Cook screen, so the back's countdown and the real pancake
  were gone.

**2. A mouse stroke is lost while a keyboard stroke is unfinished.** This one is minor.

- Input: on a blank page, focus "Draw with the keyboard" and press Space once. Then drag the mouse
  from (-50, 50) through (0, 60) to (50, 50).
- Right answer: the dragged line is drawn, as any other is.
- What it did: the drawing had only a dot at (0, 0), and nothing said that the line was dropped.

### For the owner to decide

Each of these follows README.md or a claim, but could cost a cook a pancake.

1. **A name in the backing's own shade all but vanishes, with no warning.** Try a golden line from
   (0, -50) to (0, 50), Round and Golden. The paper shows it plainly, and the plate barely does.
   Should the page warn when nothing in the drawing is darker than the backing?
2. **A brown backing can come out nearly dark, with no warning of that.** Try Note, Round and Brown,
   with dark bar 7. The top of the backing has a green of 61, and 50 in spots, where brown is 95 and
   dark is 45. The tops of the letters merge with it. The warning only comes at dark's full time.
   Should it come sooner for a backing?
3. **Strokes that can't show still change the times and the warnings.** Try a dark line from
   (0, -50) to (0, 50) and a golden patch 120 mm square, with Round, Brown and Careful. The patch
   takes 88 seconds to pour onto the backing, which so cooks for about 220 seconds from its end and
   not 200. The page says that golden batter "will cook too far", though none touches the pan.
   Should they be poured at all?
4. **A stroke that's almost all hidden brings no warning.** Try Lace, a dark patch 100 mm square,
   and a pale line from (-45, 0) to (53, 0). Only its tip is off the patch.
5. **Poured doesn't get the focus back after Sound or Stop,** though README.md says that it keeps
   it. With Wait for me, click Sound twice, and then press Enter to finish a pour. That mutes the
   guide, which stays on the pour. After Stop and Keep cooking, Enter asks to stop again.
6. **Pausing a test strip doesn't spoil it.** After a two-minute pause in its first bar it went on
   with no word, so that bar would cook two minutes too long. A sleep that misses a bar does spoil
   it. Should a long pause?
