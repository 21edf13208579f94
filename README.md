# Pancake Portrait Timer

Draw in four shades of brown, and this page turns the picture into a timed pouring order for one
bottle of pancake batter. What's poured first browns most, so the darkest lines go down first.

1. **Draw** lines and filled patches, trace a photo, or start from a sample. The likely pancake is
   beside you. Choose a cut-out, a round or a lace pancake, the backing's shade, your pace, and your
   bottle's width.
2. **Rehearse** on a simulated griddle, where the batter spreads, browns and is flipped.
3. Cook a **test strip**, and pick its first cooked bar and its first dark one. That sets the times.
4. **Cook.** Follow the ring round a mirrored pattern, with chimes for each pour and for the flip.
   The guide either keeps time or waits for you, and then shows the pancake that you really poured.

The keys are 1 to 4 for shades, L, P and E for tools, Ctrl+Z and Ctrl+Shift+Z, and Escape to drop a
stroke. To draw with the keyboard, Tab to the paper: the arrows move a ring, further with Shift,
Space adds a corner, and Enter finishes. Nothing that you draw or trace leaves the browser.

From 640 by 360 up, either way round, all of either guide is on the screen, and Poured keeps its
place. No screen scrolls sideways from 320 wide up.

These are its limits:

- High contrast hides the chosen buttons' labels and the swatches.
- An SVG can't be traced.
- A second stroke is ignored while another is under way, so a resting hand blocks a pen.
- A muted guide should be kept in view, since in a hidden tab it can miss a pour.

It's written in Stet, whose pages are experimental, and it has only been tried in Chromium.

    stet run --watch    # serves it at http://127.0.0.1:8080, and needs Node 22.15 or later
    stet prove          # proves the claims
    stet test           # runs the tests, some of them in Chromium
    stet release        # writes the site to site/dist

## The page's questions

It asks before it replaces your drawing or stops a timer. This must always hold:

- Answering a question changes your drawing only as the answer says.

So the second click or tap of a double one on an answer does nothing to the page behind. That's any
within half a second of the answer, and within 10 pixels of it for a mouse or 50 for a finger or a
pen. A stroke that's later or somewhere else is drawn as usual.

## The backing's shade

A cut-out or a round pancake has a Pale, Golden or Brown backing. Pale is the default, also for
settings that were saved before. The choice is saved, and a running timer keeps its own. These must
always hold:

- The backing has had its shade's time by the flip, and you're warned if it would reach the next
  shade.
- With Pale, every plan is just as it was before there was a choice.

So:

- The backing has the same outline and pace in every shade. It cooks for its shade's time, from its
  end to the flip.
- The likely pancake, the rehearsal, the pouring order's swatch, the figures, the warnings and both
  kinds of guide follow the choice. The paper stays white, and the test strip doesn't change.
- Lace has no backing. With Lace the three buttons are disabled, and the choice is remembered.

The ticket left these open:

- Darker still comes first, so the backing follows the strokes of its own shade, and goes before any
  lighter ones. Those are still poured, but land on the backing and won't show, and the page warns
  you. A stroke of the backing's own shade blends in with no warning, as a pale one always has.
- Bridges are always pale, even between the islands of a darker cut-out.
- The guide's pattern keeps a poured backing light in every shade, so that your lines stand out. It
  draws any lighter strokes over it, so that you can follow them.

## Keep time, or Wait for me

The Cook screen offers both, and Keep time is the default. The choice is saved, and a running timer
keeps its own. It changes no plan, rehearsal or test strip. These must always hold:

- With Wait for me, the guide never leaves a pour until you've said that it's poured. It calls the
  flip once every pour has had its shade's time since its press, never sooner, and no later unless
  the device sleeps.
- With Wait for me, a touch on Poured or the pattern that the rules allow finishes that pour, and
  never a later one.
- With either choice, each pour is called exactly once, in the plan's order, and then the flip.
- On the guide's pancake, the first pour decides the shade, and no batter reaches the next shade
  without a warning.

With Wait for me:

- A pour is called and its ring runs at the plan's speed. The guide stays on it until you press
  **Poured** or touch the pattern, which may be before the ring finishes.
- Poured is the largest button, starts with the focus, and keeps its place. It gets the focus back
  once you've used Sound or declined to stop, or Resume does while paused. Tab reaches every button.
- A press does nothing between pours, in a pour's first 0.4 seconds, or while paused. A held key
  counts once. When the guide asks for a touch or key for sound, the first one isn't a press,
  with any number of fingers.
- A finger that lands on Poured or the pattern is a press when it lifts, however far it slid and
  whatever other fingers are down. It can only finish the pour during which it landed. A touch that
  the device interrupts isn't a press.
- Your **lag** is the median of how much longer than its ring each finished pour took, from call to
  press. It's the smaller of two middle values, is kept between 0 and 5 seconds, and starts at 0.
- After each press, the remaining pours are timed back from the flip as the plan's are, each
  lengthened by your lag. The flip is the earliest that gives every finished pour its shade's time
  since its press, and leaves at least 1.5 seconds before the next call.
- "Flip in" expects the current pour to take its ring's time plus your lag, or to end now if that
  has passed.
- No pour is ever missed. One that fell due in a sleep is called on waking, with its ring at the
  start.
- In a wait between two pours of one shade, the guide says "Get ready" and "Hold the bottle over the
  ring." A backing or a bridge counts as a pour of its shade. A test strip's bars each cook to a
  different shade, so between them it still says "Wait".

For a portrait, with either choice:

- From the flip on, the guide's likely pancake shows the real times. A pour goes down evenly from
  its call to its press, or with its ring under Keep time. Time lost to a missed pour or a late flip
  browns what's in the pan. The other screens still show the plan.
- Whenever the real times and those now expected take a shade too far, by the same measure as the
  plan's warning, the guide says "Cooking too far" and names just those shades. During "Missed a
  pour" it expects Carry on at once. The warning outlasts the flip.

These are their limits:

- **The page knows only your presses.** It can't see the pan, so it takes a pour to begin at its
  call and end at its press, or under Keep time to follow its ring, whatever you really did.
- **Paused time counts toward nothing,** as if the pan were off the heat.
- **A clock that's set forward counts as a sleep,** so that time browns the guide's pancake, and can
  bring a warning.
- A timer that an earlier release began has no record of the time that it had lost by then.

The ticket left these open:

- A press is judged as it begins, so a touch or a key that's held from between pours does nothing.
- The first touch for sound is every finger that lands before one lifts. If the browser stays silent
  after it, later touches count as presses.
- While Poured shows, a finger can't scroll or zoom the guide, since that would interrupt a press.
  In a window that's too small for the guide, it can from the words. A pen counts as a mouse.
- While paused, Resume has the focus. Resume, or a touch on the pattern, gives it back to Poured.
- A quick cook can leave more than 1.5 seconds between two pours of one shade. The guide then counts
  down and chimes as for any wait, and the pours keep their numbers.
- A call that's under a second late under Keep time, or a flip that is with either choice, counts as
  on time for the pancake and its warning.
- As in the plan, a spot starts to cook when the front of the line reaches it, which is half a
  line's width ahead of the nozzle. On a very slow pour, that can be some seconds sooner.

## When the device sleeps, or the page is silent

These must always hold:

- Whenever the device sleeps or its clock changes, each pour of a portrait is called exactly once,
  in order, and then the flip.
- The flip is never called before every pour has had its shade's time since it was really called.
- The guide never shows sound as on while it's silent, without saying so.
- The key that you press for sound never pauses, resumes or ends the timer.

So the guide goes by these rules:

- Under Keep time, a pour is **missed** if it ended, or had been due for over a second, before the
  guide could call it. One that was called counts as poured, even if the device slept partway.
- The guide stops at the first missed pour, chimes once, and says "Missed a pour". Its figure counts
  up from when that pour was due, and it warns that what's in the pan will come out darker. The
  pattern shows that pour and all later ones as still to pour. This outlasts a reload, and the
  screen stays on.
- **Carry on** takes Pause's place and the focus. It gives the five-second count-in, and then that
  pour. Everything later moves by the same amount.
- A flip that's over a second late, with no pour missed, is called at once. The back's 45 seconds
  count from then.
- A test strip's times can't move. After a missed bar, or a flip over 15 seconds late, the guide
  chimes once, says "This strip is spoiled", and offers Finish.
- If the clock is set back, the timer goes on from where it was.
- A sleep in which nothing fell due changes nothing.
- While sound is on but the browser keeps it silent, the guide says "Touch the screen or press a key
  for sound". A first touch or key anywhere, even on Sound, brings it back.
- While that message shows, the first key works no button of the guide or of Stop's question, even
  if it's held. Later keys work as usual, even if the browser stays silent. A first touch or click
  on Pause, Resume, Stop, Carry on or Finish still works that button.
- A browser allows no sound for Escape, or for a key such as Shift by itself, so those don't count
  as that first key. Nor does a touch that left the page silent.
- The browser asks before the tab is closed or reloaded, from the start of a timer until it's done,
  spoiled or stopped.

These are their limits:

- **A page can't tell a clock that's set forward from a sleep,** so it counts that time as cooking.
  No pour is skipped, but the flip can then come early by as much. Nor can it measure a clock that's
  set back while it's asleep or unloaded, so it then loses up to that time, and is late.
- Pause still holds a test strip's timer, and a backing still isn't drawn until it's the next job.
- The guide looks at the clock and the speaker four times a second. A browser slows that in a hidden
  tab, where a short pour can be missed.
- A browser only asks before leaving a page that has had a touch or a key since it loaded, and a
  phone may not ask at all.

## The rules that it keeps

The rules below are **proved** for every drawing and every setting, with these limits:

- The proofs are about the functions in rules/, and don't say that the code never panics. That the
  page uses them rightly, and what it shows, sounds and saves, is only tested.
- Rules about a whole run are proved of a stand-in for the page's timer (hearing.stet). The page's
  own timer calls the same functions, but is only tested, as are its clocks, Pause, and which
  touches and keys count as presses.
- A shade here means a cooking time. Turning that into a color is only tested. Batter that's just
  short of the next shade's time can look like that shade, and brings no warning.

Of the plan:

- **Darker comes first.** Every darker pour is over before any lighter one starts, and there's at
  least a second and a half between pours. Within a shade, strokes go in the order that they were
  drawn, then the backing, and then the bridges (plan.stet, timeline.stet).
- **Each stroke is poured exactly once,** in its own shade, at the bottle's width and mirrored. A
  line follows what you drew, and goes nowhere else. A patch starts by going once round its edge,
  but filling it is only tested. Any other pour is a backing or a pale bridge (plan.stet, pour.stet,
  path.stet).
- **A backing is poured in the chosen shade,** after every stroke that's as dark or darker. Lace has
  none (plan.stet). That a cut-out or a round pancake gets one, and what it covers, are only tested.
- **The first pour decides the shade.** Each spot on the simulated griddle belongs to the first pour
  that covers it, and starts to cook during that pour or within a second after. So no line is lost
  under a lighter one, and a darker spot always cooks longer (griddle.stet).
- **The pancake is one piece.** No pour has a gap in it, and each is joined to all the rest by
  batter that overlaps by at least 1.5 mm (piece.stet, plan.stet).
- **Nothing is flipped too soon.** From its end, every pour cooks for its shade's time, a backing
  too. It cooks for longer only if the next pour follows straight on. No spot falls a second short
  (plan.stet, advice.stet).
- **The times come from the bars that you picked.** Pale and dark take 30 seconds for each bar, and
  a darker shade always takes longer (heat.stet). The test strip's own timing is only tested.
- **No batter reaches the next shade without a warning,** a backing included. A shade is named if
  one of its pours starts early enough to reach a darker shade's time, and not otherwise. For dark,
  the limit is one and a half times its own time (advice.stet, plan.stet).
- **A stroke that's wholly hidden is warned of.** That means that darker batter covers its middle
  all the way along. One that's only mostly hidden, or that blends into its own shade, brings no
  warning (advice.stet).

Of the guide:

- **It calls the pour that's due,** or the one that's waiting for your press, and then the flip for
  45 seconds. It misses a pour only if a sleep or the browser holds it up for over a third of a
  second. The pouring order leaves out no pour and no wait, and the ring only moves forward along a
  pour (cue.stet, stages.stet).
- **It says "Get ready" between two pours of one shade,** and "Wait" between two shades or a test
  strip's bars, whenever the gap is over a second and a half (cue.stet).
- **No call is skipped or repeated.** Through any sleeps, pauses and presses of Carry on, it calls
  each pour once, in order, and then the flip, and doesn't say "Done" before that. A spoiled strip
  stops early. The pattern shows no pour as begun until it has been called (hearing.stet, run.stet).
- **The flip isn't called early.** Every pour has had its shade's time since its call, unless the
  clock was set forward (hearing.stet).
- **A sleep is handled by the rules above,** for a missed pour, Carry on, a late flip and a spoiled
  strip (run.stet). Setting the clock back while the page is awake costs at most a fifth of a second
  (stopwatch.stet).
- **Wait for me waits.** It misses no pour, and stays on each until a press at least 0.4 seconds
  into it. It then calls nothing for a second and a half. It calls the flip as soon as it sees that
  every pour has had its shade's time since its press, and no sooner (hearing.stet). Your lag, the
  remaining times and the ring's speed follow the rules above (lag.stet, timeline.stet, run.stet).
- **Its pancake goes by the real calls and presses.** With Wait for me, a pour lasts from its call
  to its press. Under Keep time it lasts as long as its ring. That ring and the flip are placed at
  most a second before their calls (hearing.stet). On those times too, the first pour decides the
  shade, and no batter reaches the next shade without a warning (advice.stet).

These are **only tested.** On generated drawings:

- A patch is covered all over, and away from its edge the nozzle stays inside it and passes no place
  twice. Between rows it does go along the edge again.
- A round backing or a cut-out goes behind the whole picture, the bridges are as few and as short as
  they can be, and the batter stays in the pan.
- A pour takes the time that its length and the pace give it.
- The backing's shade changes no outline, pace or bridge, and nothing at all in lace.
- Away from edges, the plate has the color that the darkest stroke there should have by the flip, or
  the backing's if that's darker.
- The eraser takes the stroke that shows, or a line that it only just misses.

On drawn runs of the page, with sleeps, reloads and a clock that's set back at any moment:

- Each pour is chimed and shown once and in order, and has its time before the flip.
- With Wait for me, each pour shows until its press, and the flip is neither early nor late.

On drawn runs of three fingers that land, slide, lift and are interrupted, among pauses, keys and
pleas for sound:

- Just the touches that the rules allow finish a pour, and each only its own.

And on chosen examples:

- What the guide says and offers after a sleep, and that it outlasts a reload.
- The guide says when it's silent, each kind of touch and key brings the sound back, and notes are
  played only while the browser allows them.
- On each button, the key for sound changes nothing else, and the next key works as usual.
- Poured or Resume gets the focus back after each way of using Sound or declining to stop.
- The second click or tap on each answer of each question does nothing, on four sizes of screen.
- The warning during a missed pour.
- The guide's longest words fit some two dozen shapes of screen without moving Poured, and no screen
  scrolls sideways at a dozen widths. A phone's own fonts may be wider than the tests'.
- When the page asks to keep the screen on, and when it has the browser ask before leaving.
- A running timer keeps its own drawing and settings, whatever another tab does.
- With Pale, fifteen drawings have the plans that were recorded before there was a choice, dab for
  dab, with each backing and pace.
- Each screen follows the backing's shade, the strokes that it hides are warned of, and the Draw
  screen fits a laptop and a phone.
- Just when batter reaches a cell during a pour, and that a narrow line looks like its shade.
- The test strip, the shape of a backing, and the guide's words, countdowns and chimes.
- No control on the Draw screen, and no bar of the strip, loses what another tab has saved, even in
  a tab that was asleep. Each saves to the storage that outlasts a killed browser.
- The keyboard draws and erases as a mouse does.
- All that the page shows and saves, and that it hands the rules the right drawing and settings.
  Page tests draw on the paper, and read back the figures and the pixels of the paper, the griddle,
  the plate and the guide.

Saved data is **checked as it's read,** and gives way to the defaults if it breaks its types' rules.
Those allow two things that only a hand edit can make: a point off the round paper, which is poured
outside the pan, and a timer that's so far from today or from its plan that its tab shows an error.

No test can hear the browser's notes or see its wake lock. So those parts are bare calls, which
decide nothing: `WebAudio` in speaker.stet and `ScreenLock` in backlight.stet. Tests stand in for
them, and they were checked by hand in Chromium. No test kills a browser or really puts a device to
sleep: one makes the clock jump, through wall_clock.stet. Touch is emulated, and hasn't been tried
on a real phone.

**None of it has been tried on a real stove.** The browning is a simple model of an even heat, and
the times are a guess until you've made a test strip.

## What the brief left open

- A shade's time is the least that it cooks, so the first strokes of a shade come out darker than
  the last. If any would reach the next shade, or dark would cook half as long again as it needs,
  the page warns you. The plate shows anything less.
- The plate is mottled like a real pancake. If the pale and dark bars are fewer than three apart,
  that can make a line look like the next shade, and the page warns you.
- A lighter stroke never shows over a darker one, even on the paper. It's still poured, and the page
  warns you if all of it is hidden. The eraser takes the stroke that shows, or the nearest line
  whose batter it misses by under 2 mm. On a patch, that has to be a darker line.
- Strokes of one shade are poured in the order that they were drawn. The backing comes last in its
  shade, but for the bridges, which come last of all. A cut-out treats a gap of about a centimeter
  in an outline as closed.
- Patches and backings are poured at twice the pace of a line. The back cooks for 45 seconds.
- The drawing and the settings are saved, and every tab shares them. A photo and Undo aren't saved,
  so the page asks before a sample or a blank page replaces a drawing of your own.
- A running timer belongs to its tab, and keeps the drawing and the settings that it started with.
  It goes on counting while the device sleeps, and outlasts a reload.

## The code

In site/src, rules/ has the plain functions and their claims, and plan.stet is the place to start.
paint/ draws on canvases, state/ has the vars, and views/ has the screens and the page tests.

It uses Stet's look, icons, tabs, dialog, toasts, tooltips, shortcuts, uploads and extra/undo. It
leaves out these parts:

- extra/data_table and extra/sortable, since the pouring order is a short list of steps that mustn't
  be sorted, filtered or rearranged.
- extra/zoomable, since a drag on the paper has to draw, and a bottle can't pour finer detail than
  shows already.
- extra/panes, since the pictures are round and already take the height of the window.
