# Reviews

## 2027-01-09, at d3d6aa8

I found two bugs, both in how the page takes keys, and none in the plan, the times or the warnings.

### What I tried

I built the page and drove it in Chromium, with a mouse, keys and emulated touch. A sleep was a jump
of the clock. I had no real phone, screen reader or stove.

- 70 whole runs on random drawings and settings, 49 with Wait for me and 21 with Keep time, with
  sleeps, pauses and a clock that's set back. The order and number of the calls, the flip and
  "Cooking too far" agreed with my own sums, and so did "Get ready" under Wait for me.
- Each sample as a cut-out and a round, on each shade. In a test of the rules, 150 drawings of many
  small strokes: the cut-out went behind all of each.
- Double clicks on Start and Carry on, reloads during a pour, a wait and the flip, and a clock that
  jumps by a day, a year or over 50 years.
- The same dot twice, a drag off the paper, erasing and undoing, replacing a drawing and getting it
  back with a second tab open, full storage, and a photo that isn't one.
- A 600-point spiral and a 70-turn scribble as patches, the chef's first 40 seconds on a processor
  slowed six times, and four sizes of screen, from 320 wide.

Places below are in millimeters from the middle, and settings are the defaults unless they're named.

### Bugs

**1. Pressing Space or Enter "for sound" pauses the timer, or ends it.**

- Input: Lace, with a dark line from (40, -62) to (40, 63) and a golden one from (40, 0) to (65, 0).
  Start Keep time, and reload during the first wait. The guide says "Touch the screen or press a key
  for sound". Press Space.
- Right answer: the sound comes back, and the timer goes on. The cook did only what the guide asked,
  and never chose a button. README.md already has that first key not count on Sound or on Poured.
- What it did: it went to "Paused", with no chime, while the pan would go on cooking. With the clock
  five minutes on, it had called neither the golden line nor the flip. Enter pauses it too.
- With Wait for me, reload at "Flip!, 0:43" and press Space at the same message. The timer ended
  with no question and went back to the Cook screen, so the back's countdown and the real pancake
  were gone.

**2. A mouse stroke is lost while a keyboard stroke is unfinished.** This one is minor.

- Input: on a blank page, focus "Draw with the keyboard" and press Space once. Then drag the mouse
  from (-50, 50) through (0, 60) to (50, 50).
- Right answer: the dragged line is drawn, as any other is.
- What it did: the drawing had only a dot at (0, 0), and nothing said that the line was dropped.

### For the owner to decide

Each of these follows README.md or a claim, but could cost a cook a pancake.

1. **A name in the backing's own shade all but vanishes, with no warning.** Try a golden line from
   (0, -50) to (0, 50), Round and Golden. The paper shows it plainly, and the plate barely does.
   Should the page warn when nothing in the drawing is darker than the backing?
2. **A brown backing can come out nearly dark, with no warning of that.** Try Note, Round and Brown,
   with dark bar 7. The top of the backing has a green of 61, and 50 in spots, where brown is 95 and
   dark is 45. The tops of the letters merge with it. The warning only comes at dark's full time.
   Should it come sooner for a backing?
3. **Strokes that can't show still change the times and the warnings.** Try a dark line from
   (0, -50) to (0, 50) and a golden patch 120 mm square, with Round, Brown and Careful. The patch
   takes 88 seconds to pour onto the backing, which so cooks for about 220 seconds from its end and
   not 200. The page says that golden batter "will cook too far", though none touches the pan.
   Should they be poured at all?
4. **A stroke that's almost all hidden brings no warning.** Try Lace, a dark patch 100 mm square,
   and a pale line from (-45, 0) to (53, 0). Only its tip is off the patch.
5. **Poured doesn't get the focus back after Sound or Stop,** though README.md says that it keeps
   it. With Wait for me, click Sound twice, and then press Enter to finish a pour. That mutes the
   guide, which stays on the pour. After Stop and Keep cooking, Enter asks to stop again.
6. **Pausing a test strip doesn't spoil it.** After a two-minute pause in its first bar it went on
   with no word, so that bar would cook two minutes too long. A sleep that misses a bar does spoil
   it. Should a long pause?

## 2027-01-09, a second review, at aefe27f

I found four more bugs, all small and all in the screens, and none in the plan, the times or the
saving. The code hasn't changed since the review above, so its bugs and questions still stand.

### What I tried

I drove the released build in Chromium, where the first review didn't go. Touch, a pen, screen sizes
and high contrast were emulated. I had no real phone, screen reader or stove.

- 120 random drawings and settings, many at the paper's edge. Each plate's pixels made one piece,
  with batter under every drawn point. Each pouring order ran from dark to pale, and its pours added
  up to the figure.
- Drawings of 150, 500 and 1,500 strokes. A new stroke took under a third of a second, and the guide
  kept up.
- Killing the browser a second after a change, three times, which lost nothing. Storage that's
  refused, a frozen or hidden tab, leaving a timer and coming Back, and the Stop question left open
  through a pour and the flip.
- Each step of the chef's rehearsal, its slider by keys, Save picture, and the guide's pattern for
  each sample.
- Photos: 48 megapixels, cut short, empty, misnamed, an SVG, and one dropped beside the paper.
- Double clicks on Finish and in dialogs, Enter held on Start, Undo and a resize during a stroke,
  Caps Lock, the guide at ten sizes, dark mode and high contrast.

### Bugs

**1. On a small phone that's held sideways, the guide doesn't fit, and Poured moves.**

- Input: a screen 667 wide and 375 high, or 640 by 360. Start the chef with Wait for me.
- Right answer: the words and buttons are all on the screen, and Poured "keeps its place", as
  README.md says. It does at 844 by 390.
- What it did: Sound was off the right edge, from 659 to 724, under Keep time too. The guide opened
  with "Get ready" above the top of the screen. Poured, which is 56 pixels high, moved 36 down the
  page when the first pour was called. With four lines, one of each shade, and presses 200 seconds
  late, it went up and down by as much as 59 as the words and the warning changed.
- The Draw screen also scrolls sideways at 320 wide, where it takes 342. It fits at 360.

**2. A double click in "Replace your drawing?" draws on the paper behind it.**

- Input: at 1280 by 800, with a line of your own, click Cat, and then double-click "Keep it".
- Right answer: the drawing is just as it was. The cook asked to keep it, and the second click does
  nothing on Start, Carry on, Finish or Keep cooking.
- What it did: it added and saved a dark dot at (71, 25), and the plan gained a bridge to it. On
  "Replace it", the cat gets a dot at (104, 25), and one Undo then takes the dot and doesn't bring
  the old drawing back. A double tap on "Replace it" at 390 wide leaves a dot too.

**3. In high contrast, the chosen buttons can't be read, and the swatches are gone.**

- Input: turn on forced colors, as Windows' contrast themes do, and open Draw and Test strip.
- Right answer: each button's label can be read, and the strip shows the shade that it asks about.
- What it did: in the light theme, the chosen shade, tool, backing, pace and bars were white on
  white or cream, so they looked blank. In the dark one they were black on dark brown. In both,
  "Which is the first that's this dark?" had no swatch, and nor had the three other pencils.

**4. An SVG can't be traced, and the reason that's given is false.** This one is the least.

- Input: Trace a photo, and choose an SVG of one circle, with a width and a height of 200.
- Right answer: it shows under the paper, since the picker asks for any image and Chromium can show
  an SVG. Or else the page says that it doesn't take that kind.
- What it did: it said "This browser can't show that file as a photo."

### For the owner to decide

1. **A muted guide in a hidden tab misses pours.** README.md names this gap. I started the chef with
   Keep time, muted it, and went to another tab. All three runs stopped at "Missed a pour" within
   the dark strokes. With sound on, three runs called all nine. Should the Cook screen say to keep
   the guide in view?
2. **A clumsy touch isn't a press.** With Wait for me, a touch on the pattern or on Poured did
   nothing if it slid 22 pixels, or was made with two fingers. The guide stays on the pour while the
   pan cooks. Should those count, for a cook with a bottle in one hand?
3. **A resting hand beats the pen.** With a touch held on the paper, a pen's stroke was dropped, and
   the touch left a dot when it lifted. Should a pen come first?
4. **A slow pan can be called hot.** Bars 8 and 10 bring "Your test strip shows a hot pan" and "A
   lower heat gives you more time", though the batter took four minutes to cook through. If a lower
   heat then leaves no bar dark, the same screen says to raise it. Should that case have other words?
