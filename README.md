# Pancake Portrait Timer

Draw in four shades of brown, and this page turns the picture into a timed pouring order for one
bottle of pancake batter. What's poured first browns most, so the darkest lines go down first. The
page shows the likely pancake, and then guides you through it at the stove. Nothing that you draw or
trace leaves the browser.

## Cook your first pancake

The page is written in Stet, and needs Node 22.15 or later. Run this in the project's folder:

    stet run

1. Open http://127.0.0.1:8080. The **Draw** screen starts with a chef, and shows that he takes 22
   pours and 5:02 to the flip. You can also draw your own picture here, or trace a photo.
2. Click **Watch it cook** to rehearse on a simulated griddle. The pouring order is beside it.

   | Time | Step                    | Pours |
   |------|-------------------------|-------|
   | 0:00 | Pour the dark strokes   | 9     |
   | 1:26 | Pour the brown strokes  | 6     |
   | 2:34 | Pour the golden strokes | 6     |
   | 3:38 | Flood the backing       | 1     |
   | 5:02 | Flip!                   |       |

3. Click **Take it to the stove**. Fill a squeeze bottle with smooth batter, warm a 26 cm pan, and
   click **Start the timer**.
4. After a five-second count-in, the guide chimes and says "Pour the dark strokes" and "1 of 9".
   Follow the ring round the pattern, which is already mirrored. Each pour has its own chime.
5. At 5:02 from the first pour, the guide says "Flip!" and shows the pancake that you should find.
   The back cooks for 45 seconds.

These times are a guess at your pan. To set them, cook a **Test strip**, and pick its first cooked
bar and its first dark one. To pour at your own speed, choose **Wait for me** before you start.

## What must always hold

- Every darker stroke is poured before any lighter one, and each is poured exactly once.
- Where batter overlaps, the first pour decides the shade.
- Loose parts are joined with pale batter, so that the pancake flips in one piece.
- The guide calls each pour of a portrait exactly once, in the plan's order, and then the flip, even
  if the device sleeps or its clock changes.
- The flip is never called before every pour, a backing included, has had its shade's time since it
  was really called.
- No batter reaches the next shade without a warning, in the plan or on the guide's pancake.
- With Wait for me, the guide never leaves a pour until you've said that it's poured. It calls the
  flip once every pour has had its shade's time since its press, never sooner, and no later unless
  the device sleeps.
- A touch on Poured or the pattern that the rules allow finishes that pour, and never a later one.
- The guide never shows sound as on while it's silent, without saying so.
- The key that you press for sound never pauses, resumes or ends the timer.
- Answering a question changes your drawing only as the answer says.

## The rules

### Drawing

- The keys are 1 to 4 for shades, L, P and E for the line, the patch and the eraser, Ctrl+Z and
  Ctrl+Shift+Z to undo and redo, and Escape to drop a stroke.
- To draw with the keyboard, Tab to the paper. The arrows move a ring, further with Shift, Space
  adds a corner, and Enter finishes.
- A lighter stroke never shows over a darker one, even on the paper. It's still poured, and the page
  warns you if all of it is hidden.
- The eraser takes the stroke that shows, or the nearest line whose batter it misses by under 2 mm.
  On a patch, that has to be a darker line.

### The plan

- You choose the backing, its shade, your pace and your bottle's width on the Draw screen.
- Within a shade, the strokes go in the order that they were drawn, and then the backing. The
  bridges come last of all, and are always pale.
- Patches and backings are poured at twice the pace of a line.
- A shade's time is the least that it cooks, so its first strokes come out darker than its last. The
  page warns you if any would reach the next shade, or if dark would cook half as long again as it
  needs. The plate shows anything less.
- The plate is mottled like a real pancake. If the pale and dark bars are fewer than three apart,
  that can make a line look like the next shade, and the page warns you.

### The backing

- A pancake is a cut-out, round, or lace. A cut-out treats a gap of about a centimeter in an outline
  as closed.
- A backing is Pale by default, and can be Golden or Brown. It has the same outline and pace in each
  shade, and cooks for that shade's time from its end to the flip.
- Every screen follows that shade, except that the paper stays white and the test strip has no
  backing. Nor has lace, which disables the three buttons but remembers the choice.
- Strokes that are lighter than the backing are poured onto it and won't show, and the page warns
  you. A stroke of the backing's own shade blends in with no warning.
- The guide's pattern doesn't show a backing until it's the next job. It keeps a poured one light in
  every shade, so that your lines stand out, and draws any lighter strokes over it.

### The guide

- The guide either keeps time, which is the default, or waits for you. That choice changes no plan,
  rehearsal or test strip.
- In a wait between two pours of one shade, it says "Get ready" and "Hold the bottle over the ring."
  A backing or a bridge counts as a pour of its shade. Between two shades it says "Wait", as it does
  between a test strip's bars.
- From the flip on, a portrait's guide shows the pancake by the real times, while the other screens
  show the plan. A pour goes down evenly from its call to its press, or with its ring under Keep
  time. Time lost to a missed pour or a late flip browns what's in the pan.
- A flip that's under a second late counts as on time, and so does such a call under Keep time.
- As in the plan, a spot starts to cook when the front of the line reaches it, which is half a
  line's width ahead of the nozzle. On a very slow pour, that can be some seconds sooner.
- Whenever the real times and those now expected take a shade of a portrait too far, by the same
  measure as the plan's warning, the guide says "Cooking too far" and names just those shades.
  During "Missed a pour" it expects Carry on at once. The warning outlasts the flip.

### Wait for me

- A pour is called, and its ring runs at the plan's speed. The guide stays on it until you press
  **Poured** or touch the pattern, which may be before the ring finishes.
- Your **lag** is the median of how much longer than its ring each finished pour took, from call to
  press. It's the smaller of two middle values, is kept between 0 and 5 seconds, and starts at 0.
- After each press, the remaining pours are timed back from the flip as the plan's are, each
  lengthened by your lag. The flip is the earliest that gives every finished pour its shade's time
  since its press, and leaves at least 1.5 seconds before the next call.
- A quick cook can leave more than 1.5 seconds between two pours of one shade. The guide then counts
  down and chimes as for any wait, and the pours keep their numbers.
- "Flip in" expects the current pour to take its ring's time plus your lag, or to end now if that
  has passed.

### Pressing Poured

- A press does nothing between pours, in a pour's first 0.4 seconds, or while paused. It's judged as
  it begins, so one that's held from between pours does nothing. A held key counts once.
- A finger that lands on Poured or the pattern is a press when it lifts, however far it slid and
  whatever other fingers are down. It can only finish the pour during which it landed. A touch that
  the device interrupts isn't a press, and a pen counts as a mouse.
- While Poured shows, a finger can't scroll or zoom the guide, since that would interrupt a press.
  In a window that's too small for the guide, it can from the words.
- Poured is the largest button, and starts with the focus. It gets the focus back once you've used
  Sound or declined to stop. While paused, Resume has it, until you resume or touch the pattern. Tab
  reaches every button.

### Sound

- While sound is on but the browser keeps it silent, as after a reload, the guide says "Touch the
  screen or press a key for sound". The first touch or key anywhere, even on Sound, brings it back.
- That first touch is every finger that lands before one lifts. It isn't a press of Poured, but it
  does work Pause, Resume, Stop, Carry on or Finish, and so does a first click.
- That first key works no button of the guide or of Stop's question, even if it's held.
- Later touches count as presses and later keys work as usual, even if the browser stays silent.
- A browser allows no sound for Escape, or for a key such as Shift by itself, so those don't count
  as the first key. Nor does a touch that left the page silent.

### When the device sleeps

- The timer goes on counting, so a sleep in which nothing fell due changes nothing. If the clock is
  set back, the timer goes on from where it was.
- With Wait for me, no pour is ever missed. One that fell due in a sleep is called on waking, with
  its ring at the start.
- Under Keep time, a pour is **missed** if it ended, or had been due for over a second, before the
  guide could call it. One that was called counts as poured, even if the device slept partway.
- The guide stops at the first missed pour, chimes once, and says "Missed a pour". Its figure counts
  up from when that pour was due, and it warns that what's in the pan will come out darker. The
  pattern shows that pour and all later ones as still to pour, and the screen stays on.
- **Carry on** then takes Pause's place and the focus. It gives the five-second count-in, and then
  that pour. Everything later moves by the same amount.
- A flip that's over a second late, with no pour missed, is called at once. The back's 45 seconds
  count from then.
- A test strip's times can't move. After a missed bar, or a flip over 15 seconds late, the guide
  chimes once, says "This strip is spoiled", and offers Finish.

### Saving, and the page's questions

- The drawing and the settings are saved, and every tab shares them. A setting that wasn't saved has
  its default. A photo and Undo aren't saved.
- A running timer belongs to its tab, and keeps the drawing and the settings that it started with.
  It outlasts a reload, even at a missed pour.
- The page asks before it stops a timer, and before a sample or a blank page replaces a drawing of
  your own. The browser asks before the tab is closed or reloaded, from the start of a timer until
  it's done, spoiled or stopped.
- The second click or tap of a double one on an answer does nothing to the page behind. That's any
  within half a second of the answer, and within 10 pixels of it for a mouse or 50 for a finger or a
  pen. A stroke that's later or somewhere else is drawn as usual.

### Screens

- From 640 by 360 up, either way round, all of the guide is on the screen, and Poured keeps its
  place.
- No screen scrolls sideways from 320 wide up.

## Limits

- **None of it has been tried on a real stove.** The browning is a simple model of an even heat.
- It has only been tried in Chromium, and Stet's pages are experimental. Touch has only been
  emulated, and a real phone's fonts may be wider than the tests'.
- The page can't see the pan. It takes a pour to begin at its call and end at its press, or under
  Keep time to follow its ring, whatever you really did.
- Paused time counts toward nothing, as if the pan were off the heat. Pause holds a test strip's
  timer too, and doesn't spoil it.
- A page can't tell a clock that's set forward from a sleep, so it counts that time as cooking. No
  pour is skipped, but the flip can come early by as much, and the guide's pancake browns and can
  bring a warning.
- Nor can it measure a clock that's set back while it's asleep or unloaded. It then loses up to that
  time, and is late.
- The guide looks at the clock and the speaker four times a second. A browser slows that in a hidden
  tab, where a short pour can be missed, so keep a muted guide in view.
- A browser only asks before leaving a page that has had a touch or a key since it loaded, and a
  phone may not ask at all.
- A timer that an earlier release began may have no record of the time that it had lost by then.
- Saved data is checked as it's read, and gives way to the defaults if it breaks its types' rules. A
  hand edit can still make a point that's poured outside the pan, or a timer that's so far from
  today or from its plan that its tab shows an error.
- High contrast hides the chosen buttons' labels and the swatches.
- An SVG can't be traced.
- A second stroke is ignored while another is under way, so a resting hand blocks a pen.

## What's proved

These are proved for every drawing and every setting. The proofs are about the functions in
site/src/rules, and don't say that the code never panics. Those about a whole run are of a stand-in
for the page's timer, hearing.stet, which calls the same functions. A shade here means a cooking
time, so batter that's just short of the next shade's time can look like it, and brings no warning.

Of the plan:

- **Darker comes first.** Every darker pour is over before any lighter one starts, and there's at
  least a second and a half between pours. Within a shade, strokes go in the order that they were
  drawn, then the backing, and then the bridges (plan.stet, timeline.stet).
- **Each stroke is poured exactly once,** in its own shade, at the bottle's width and mirrored. A
  line follows what you drew, and goes nowhere else. A patch starts by going once round its edge.
  Any other pour is a backing or a pale bridge (plan.stet, pour.stet, path.stet).
- **A backing is poured in the chosen shade,** after every stroke that's as dark or darker. Lace has
  none (plan.stet).
- **The first pour decides the shade.** Each spot on the simulated griddle belongs to the first pour
  that covers it, and starts to cook during that pour or within a second after. So no line is lost
  under a lighter one, and a darker spot always cooks longer (griddle.stet).
- **The pancake is one piece.** No pour has a gap in it, and each is joined to all the rest by
  batter that overlaps by at least 1.5 mm (piece.stet, plan.stet).
- **Nothing is flipped too soon.** From its end, every pour cooks for its shade's time, a backing
  too. It cooks for longer only if the next pour follows straight on. No spot falls a second short
  (plan.stet, advice.stet).
- **The times come from the bars that you picked.** Pale and dark take 30 seconds for each bar, and
  a darker shade always takes longer (heat.stet).
- **No batter reaches the next shade without a warning,** a backing included. A shade is named if
  one of its pours starts early enough to reach a darker shade's time, and not otherwise. For dark,
  the limit is one and a half times its own time (advice.stet, plan.stet).
- **A stroke that's wholly hidden is warned of.** That means that darker batter covers its middle
  all the way along. One that's only mostly hidden, or that blends into its own shade, brings no
  warning (advice.stet).

Of the guide:

- **It calls the pour that's due,** or the one that's waiting for your press, and then the flip for
  45 seconds. It misses a pour only if a sleep or the browser holds it up for over a third of a
  second. The pouring order leaves out no pour and no wait, and the ring only moves forward along a
  pour (cue.stet, stages.stet).
- **It says "Get ready" between two pours of one shade,** and "Wait" between two shades or a test
  strip's bars, whenever the gap is over a second and a half (cue.stet).
- **No call is skipped or repeated.** Through any sleeps, pauses and presses of Carry on, it calls
  each pour once, in order, and then the flip, and doesn't say "Done" before that. A spoiled strip
  stops early. The pattern shows no pour as begun until it has been called (hearing.stet, run.stet).
- **The flip isn't called early.** Every pour has had its shade's time since its call, unless the
  clock was set forward (hearing.stet).
- **A sleep is handled by the rules above,** for a missed pour, Carry on, a late flip and a spoiled
  strip (run.stet). Setting the clock back while the page is awake costs at most a fifth of a second
  (stopwatch.stet).
- **Wait for me waits.** It misses no pour, and stays on each until a press at least 0.4 seconds
  into it. It then calls nothing for a second and a half. It calls the flip as soon as it sees that
  every pour has had its shade's time since its press, and no sooner (hearing.stet). Your lag, the
  remaining times and the ring's speed follow the rules above (lag.stet, timeline.stet, run.stet).
- **Its pancake goes by the real calls and presses.** With Wait for me, a pour lasts from its call
  to its press. Under Keep time it lasts as long as its ring. That ring and the flip are placed at
  most a second before their calls (hearing.stet). On those times too, the first pour decides the
  shade, and no batter reaches the next shade without a warning (advice.stet).
- **The timer that's to be saved holds all of its run** (timer.stet). Writing it to the browser's
  storage and reading it back are only tested.

## What's only tested

Everything else is only tested. That includes all that the page shows, sounds and saves, that it
uses the proved functions rightly, and how a cooking time becomes a color.

- **Generated drawings** check that a patch is covered all over, and that away from its edge the
  nozzle stays inside it and passes no place twice. They check that a cut-out or a round pancake has
  a backing behind the whole picture, that the bridges are as few and as short as they can be, and
  that the batter stays in the pan. They also check each pour's time, the plate's colors away from
  edges, the eraser, and that the backing's shade changes no outline, pace or bridge.
- **Random runs of the page,** with sleeps, reloads and a clock that's set back, check that each
  pour is chimed and shown once and in order, and has its time before the flip. With Wait for me,
  they check that each pour shows until its press, and that the flip is neither early nor late.
- **Random runs of three fingers,** among pauses, keys and requests for sound, check that just the
  touches that the rules allow finish a pour, and each only its own.
- **Chosen examples** check the rest, by working the page in a browser and reading back its words,
  figures and pixels. They cover the example above, the test strip's timing, Pause, the keys, the
  focus, sound, the questions, keeping the screen on, and saving with several tabs open. They try
  the guide on some two dozen shapes of screen, and every screen at a dozen widths.

No test can hear the browser's notes or see its wake lock. So `WebAudio` in speaker.stet and
`ScreenLock` in backlight.stet are bare calls that decide nothing. Tests stand in for them, and they
were checked by hand in Chromium. No test kills a browser or really puts a device to sleep. A test
makes the clock jump instead, through wall_clock.stet.

## Working on the code

    stet run --watch    # serves the page, and rebuilds it as you edit
    stet prove          # proves the claims
    stet test           # runs the tests, many of them in Chromium
    stet release        # writes the site to site/dist

In site/src, rules/ has the plain functions and their claims, and plan.stet is the place to start.
paint/ draws on canvases, state/ has the vars, and views/ has the screens. Tests sit beside what
they test. Those of a subject that spans several files, such as sound or fit, are at the top of
site/src, with the steps that they share in helpers.tests.

The page uses Stet's look, icons, tabs, dialog, toasts, tooltips, shortcuts, uploads and extra/undo.
It leaves out these parts:

- It has no extra/data_table or extra/sortable, since the pouring order is a short list of steps
  that mustn't be sorted, filtered or rearranged.
- It has no extra/zoomable, since a drag on the paper has to draw, and a bottle can't pour finer
  detail than shows already.
- It has no extra/panes, since the pictures are round and already take the height of the window.
