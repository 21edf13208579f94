import ./drawing { Drawing, Stroke }
import ./grid { cell_count, side }
import ./griddle { Griddle }
import ./helpers { at, line, scribbles, square }
import ./plan
import ./pour { Source }
import ./samples { Sample }
import ./settings { Settings }
import ./timeline { Order, Step, Timeline }

// The shades that come out at some places, which are given as they were drawn.
fn shades_at(strokes: [Stroke], backing: Backing, places: [Point]) -> List<Text> {
  timeline = plan.schedule(Drawing { strokes }, Settings { backing })
  griddle = Griddle.of(timeline)
  places.map(place => griddle.shade_at(grid.cell_at(place.mirrored()), timeline)?.name else "bare")
}

test "each backing covers what its hint says" {
  box = [Stroke { shade: :dark, points: square(40) }]
  places = [at(0, 0), at(40, 0), at(45, 0), at(55, 0), at(70, 0)]
  expect shades_at(box, :lace, places) == ["bare", "dark", "bare", "bare", "bare"]
  expect shades_at(box, :cutout, places) == ["pale", "dark", "pale", "bare", "bare"]
  expect shades_at(box, :round, places) == ["pale", "dark", "pale", "pale", "bare"]
}

test "a cut-out fills a loop that's nearly closed, but not one that's wide open" {
  loop_with_gap = square(40)[..4] + [at(-40, -32)]
  expect shades_at([Stroke { shade: :dark, points: loop_with_gap }], :cutout, [at(0, 0)])
    == ["pale"]
  expect shades_at([Stroke { shade: :dark, points: square(40)[..4] }], :cutout, [at(0, 0)])
    == ["bare"]
}

test "a gap of a centimeter counts as closed and one of two doesn't, on any side of a loop" {
  for (across, down) in [(1, 0), (0, 1), (-1, 0), (0, -1)] {
    middles = [10, 20].map(gap => {
      corners = [(40, gap / 2), (40, 40), (-40, 40), (-40, -40), (40, -40), (40, -gap / 2)]
      points = corners.map(((x, y)) => at(x * across - y * down, x * down + y * across))
      shades_at([Stroke { shade: :dark, points }], :cutout, [at(0, 0)])[0]
    })

    expect middles == ["pale", "bare"]
  }
}

test "a cut-out has a backing for each island, and a bridge between them" {
  strokes = [line(:dark, at(-60, 0), at(-60, 20)), line(:dark, at(60, 0), at(60, 20))]
  timeline = plan.schedule(Drawing { strokes }, Settings {})
  expect timeline.steps[2..].map(step => step.pour.source) == [:backing, :backing, :bridge]
}

// The strokes' pours at the widest line, and the backing's.
fn backed(strokes: [Stroke], backing: Backing) -> (List<Pour>, List<Pour>) {
  pours = strokes.map(stroke => Pour.of_stroke(0, stroke, 8))
  (pours, backing.pours_behind(pours, :pale))
}

fn poured_alone(pours: [Pour]) -> Griddle {
  Griddle.of(Timeline.of(pours.map(pour => Order { pour, cook_time: 1 }), :steady))
}

fn count_unbacked_cells(strokes: [Stroke], backing: Backing) -> Int {
  (pours, behind) = backed(strokes, backing)
  (picture, back) = (poured_alone(pours), poured_alone(behind))
  var count = 0
  for cell in 0..cell_count {
    if picture.owner(cell) is not none and back.owner(cell) is none { count += 1 }
  }

  count
}

test "a round backing and a cut-out go behind all of any picture" (seed: u32) {
  set_time_limit(120s)
  for backing in [Backing.round, :cutout] {
    expect count_unbacked_cells(scribbles(seed), backing) == 0
  }
}

test "they go behind a dot, and behind lines at the paper's edge" {
  pictures: List<List<Stroke>> = [
    [Stroke { shade: :dark, points: [at(31, -7)] }],
    [Stroke { shade: :dark, points: [at(0, -110)] }],
    [line(:dark, at(-110, 0), at(110, 0))],
    [line(:dark, at(0, 110), at(110, 0))],
    [line(:dark, at(-110, 0), at(0, 110)), line(:dark, at(77, -77), at(66, 88))],
  ]
  for strokes in pictures {
    for backing in [Backing.round, :cutout] { expect count_unbacked_cells(strokes, backing) == 0 }
  }
}

test "a round backing is a solid disk, which reaches 7 mm past the picture's furthest point" {
  // The line is 100 mm long, and its middle is poured at -20, 10.
  (_, behind) = backed([line(:dark, at(-10, -30), at(50, 50))], :round)
  back = poured_alone(behind)
  for cell in 0..cell_count {
    squared = grid.squared_distance(cell % side, cell / side, at(-20, 10))
    if squared <= 565 * 565 { expect back.owner(cell) == 0 }
    if squared >= 575 * 575 { expect back.owner(cell) is none }
  }
}

fn flood(griddle: Griddle, from: Int, edit seen: List<Bool>) {
  var waiting: List<Int> = [from]
  while waiting.pop() is some(cell) {
    if seen[cell] or griddle.owner(cell) is none { continue }
    seen[cell] = true
    waiting.extend([cell - 1, cell + 1, cell - side, cell + side])
  }
}

// This looks at the simulated pancake, and so shares nothing with the proof about dabs.
test "any drawing comes out as one pancake, which is inside the pan" (
  scribbles: [(Shade, Point, Point, Point, Bool)],
  settings: Settings,
) {
  set_time_limit(120s)
  strokes = scribbles.map(((shade, a, b, c, is_filled)) => {
    points = [a, b, c].map(point => Point.on_paper(F64(point.x), F64(point.y)))
    Stroke { shade, points, is_filled }
  })

  griddle = Griddle.of(plan.schedule(Drawing { strokes }, settings))
  var seen = List.filled(cell_count, false), pieces = 0
  for cell in 0..cell_count {
    if griddle.owner(cell) is none { continue }
    expect grid.squared_distance(cell % side, cell / side, at(0, 0)) < 1200 * 1200
    if not seen[cell] {
      pieces += 1
      flood(griddle, cell, edit seen)
    }
  }

  expect pieces == min(strokes.size, 1)
}

// A step's start and end, to the nearest tenth of a second.
fn tenths(step: Step) -> (Int, Int) { ((step.start + 50) / 100, (step.end + 50) / 100) }

test "the chef's golden backing follows his golden strokes, and nothing more is poured" {
  (pale, golden) = (
    plan.schedule(Sample.chef.drawing(), Settings {}),
    plan.schedule(Sample.chef.drawing(), Settings { backing_shade: :golden }),
  )
  starts = [pale, golden].filter_map(timeline => {
    timeline.steps.first_where(step => step.pour.shade == :golden).map(step => tenths(step).0)
  })

  expect starts == [1538, 1276]
  expect golden.steps.size == 22 and golden.flip_at == pale.flip_at
  expect golden.steps[21].pour.source == :backing and tenths(golden.steps[21]) == (1472, 1719)
}

test "a round backing ends its own shade's time before the flip" {
  drawing = Drawing { strokes: [line(:dark, at(0, -50), at(0, 50))] }
  for (backing_shade, start) in [(Shade.pale, 2001), (:golden, 1301), (:brown, 601)] {
    timeline = plan.schedule(drawing, Settings { backing: :round, backing_shade })
    expect timeline.steps.map(tenths) == [(0, 20), (start, start + 119)]
    expect timeline.flip_at == 272_000
  }
}

test "lace has no backing to shade" {
  strokes = [line(:dark, at(40, -62), at(40, 63)), line(:golden, at(40, 0), at(65, 0))]
  timeline = plan.schedule(Drawing { strokes }, Settings { backing: :lace, backing_shade: :golden })
  expect timeline.steps.size == 2 and timeline.flip_at == 272_500
}

test "a darker backing goes before lighter strokes, and its islands' bridge stays pale" {
  strokes = [
    line(:pale, at(-60, 0), at(-60, 20)),
    line(:golden, at(60, 0), at(60, 20)),
    line(:brown, at(60, 0), at(70, 0)),
  ]
  timeline = plan.schedule(Drawing { strokes }, Settings { backing_shade: :golden })
  expected: List<(Source, Shade)> = [
    (:stroke(2), :brown),
    (:stroke(1), :golden),
    (:backing, :golden),
    (:backing, :golden),
    (:stroke(0), :pale),
    (:bridge, :pale),
  ]
  expect timeline.steps.map(step => (step.pour.source, step.pour.shade)) == expected
}

test "the shade changes no outline, pace or bridge, and nothing at all in lace" (
  seed: u32,
  settings: Settings,
) {
  set_time_limit(120s)
  drawing = Drawing { strokes: scribbles(seed) }
  chosen = plan.schedule(drawing, settings)
  pale = plan.schedule(drawing, Settings { ..settings, backing_shade: :pale })
  for is_backing in [true, false] {
    [ours, theirs] = [chosen, pale].map(timeline => {
      timeline.steps
        .filter(step => (step.pour.source == :backing) == is_backing)
        .map(step => (Pour { ..step.pour, shade: :pale }, step.length()))
    }) else panic("there are two plans")

    expect ours == theirs
  }

  if settings.backing == :lace { expect chosen == pale }
}
