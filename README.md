# Pancake Portrait Timer

Draw in four shades of brown, and this page turns the picture into a timed pouring order for one
bottle of pancake batter. What's poured first browns most, so the darkest lines go down first.

1. **Draw** lines and filled patches, trace a photo, or start from a sample. The likely pancake is
   beside you. Choose a cut-out, a round or a lace pancake, your pace, and your bottle's width.
2. **Rehearse** on a simulated griddle, where the batter spreads, browns and is flipped.
3. Cook a **test strip**, and pick its first cooked bar and its first dark one. That sets the times.
4. **Cook.** Follow the ring round a mirrored pattern, with chimes for each pour and for the flip.

The keys are 1 to 4 for shades, L, P and E for tools, Ctrl+Z and Ctrl+Shift+Z, and Escape to drop a
stroke. Drawing needs a mouse, a pen or a finger. Nothing that you draw or trace leaves the browser.

It's written in Stet, whose pages are experimental, and it has only been tried in Chromium.

    stet run --watch    # serves it at http://127.0.0.1:8080, and needs Node 22.15 or later
    stet prove          # proves the claims
    stet test           # runs the tests, some of them in Chromium
    stet release        # writes the site to site/dist

## The rules that it keeps

These are **proved** for every drawing and every setting. The proofs don't say that the code never
panics.

- **Darker comes first.** Every darker pour is over before any lighter one starts, and there's a
  second and a half between any two pours (plan.stet, timeline.stet).
- **Each stroke is poured exactly once,** in its own shade and at the bottle's width, through the
  mirror image of every point that was drawn. Any other pour is pale (plan.stet).
- **The first pour decides the shade.** Each half-millimeter cell of the simulated griddle belongs
  to the first pour that covers it, so no line is lost under a lighter one (griddle.stet).
- **The pancake is one piece.** However its pours are split into two groups, one from each overlaps
  the other by at least 1.5 mm, and no pour has a gap in it (piece.stet, plan.stet).
- **Nothing is flipped too soon.** Every pour cooks for at least its shade's time. Pale and dark take
  the times of the bars that were picked, and a darker shade always takes longer (plan.stet,
  heat.stet).

These are **only tested:**

- That a pour goes straight from point to point, that a patch or a backing is filled, that bridges
  are short and only where they're needed, and that the batter stays in the pan.
- How long a pour takes, when batter reaches each cell, and the color that this gives it.
- The test strip, the warnings, the list of stages, and what the guide says and when it chimes.
- All that the page shows and saves. Page tests draw on the paper, and read back the figures and the
  pixels of the paper, the griddle, the plate and the guide.

No test checks the sound itself, or that the screen stays on. **None of it has been tried on a real
stove.** The browning is a simple model of an even heat, and the times are a guess until you've made
a test strip.

## What the brief left open

- A shade's time is the least that it cooks, so the first strokes of a shade come out a little
  darker than the last. If any would reach the next shade, the page warns you.
- A lighter stroke never shows over a darker one, even on the paper. It's still poured, and the page
  warns you if all of it is hidden. The eraser takes the stroke that shows.
- Strokes of one shade are poured in the order that they were drawn. The backing and then the
  bridges come last. A cut-out treats a gap of about a centimeter in an outline as closed.
- Patches and backings are poured at twice the pace of a line. The back cooks for 45 seconds.
- The drawing and the settings are saved, and every tab shares them. A photo and Undo aren't saved.
- A running timer belongs to its tab. It goes by the wall clock, and outlasts a reload, though the
  browser may then keep it silent until you touch the page.

## The code

In site/src, rules/ has the plain functions and their claims, and plan.stet is the place to start.
paint/ draws on canvases, state/ has the vars, and views/ has the screens and the page tests.

It uses Stet's look, icons, tabs, dialog, toasts, tooltips, shortcuts, uploads and extra/undo. It
leaves out these parts:

- extra/data_table and extra/sortable, since the pouring order is a short list of steps that mustn't
  be sorted, filtered or rearranged.
- extra/zoomable, since a drag on the paper has to draw, and a bottle can't pour finer detail than
  shows already.
- extra/panes, since the pictures are round and already take the height of the window.
