import ./helpers { at, distance_to_line, goes_round, line, scribbles, square }

fn edge_of(stroke: Stroke) -> List<Point> {
  if stroke.is_filled { stroke.points + [stroke.points[0]] } else { stroke.points }
}

fn miss(stroke: Stroke, spot: Point) -> F64 { distance_to_line(spot, edge_of(stroke)) }

// The paper shows a line 2 mm wide, and all that a patch goes round.
fn inks(stroke: Stroke, spot: Point) -> Bool {
  miss(stroke, spot) <= 10.0 or (stroke.is_filled and goes_round(edge_of(stroke), spot))
}

fn shows(stroke: Stroke, spot: Point, strokes: [Stroke]) -> Bool {
  inks(stroke, spot)
    and not strokes.any(other => other.shade.is_darker_than(stroke.shade) and inks(other, spot))
}

// Places on each line, and on a grid over the whole paper.
fn spots_on(strokes: [Stroke]) -> List<Point> {
  strokes.flat_map(stroke => Path.through(edge_of(stroke)).points.chunks(9).map(dabs => dabs[0]))
    + List.filled_by(400, i => Point { x: i % 20 * 79 - 750, y: i / 20 * 79 - 750 })
}

test "a touch takes the stroke that shows there, or else a line that it only just misses" (
  seed: u32,
  width: LineWidth,
) {
  set_time_limit(120s)
  (strokes, reach) = (scribbles(seed), F64(5 * width + 20))
  for spot in spots_on(strokes) {
    taken = strokes_along(strokes, width, spot, spot).map(position => strokes[position])
    showing = strokes.filter(stroke => shows(stroke, spot, strokes))
    is_near_a_line = strokes.any(stroke => miss(stroke, spot) <= reach)
    expect taken.size == if showing.is_empty() and not is_near_a_line { 0 } else { 1 }
    stroke = taken.first() else continue
    if showing.has(stroke) { continue }

    // It isn't under darker ink, and it's nearer than the edge of whatever does show.
    would_show = strokes.filter(it => showing.all(top => not top.shade.is_darker_than(it.shade)))
    expect would_show.has(stroke) and miss(stroke, spot) <= reach
    expect showing.all(top => miss(stroke, spot) <= max(miss(top, spot), 10.0))
    if showing.is_empty() {
      expect strokes.all(other => miss(stroke, spot) <= miss(other, spot))
    }
  }
}

test "a near miss takes a line that's on a patch, and the darker of two that are drawn alike" {
  strokes = [
    Stroke { shade: :golden, points: square(30), is_filled: true },
    line(:brown, at(-60, 0), at(20, 0)),
    line(:dark, at(-60, 0), at(20, 0)),
    line(:pale, at(-20, 10), at(20, 10)),
  ]
  expect [at(0, 3), at(-50, 3), at(0, 5), at(0, 10), at(-50, 5)].map(
    spot => strokes_along(strokes, 4, spot, spot).first()
  ) == [some(2), some(2), some(0), some(0), none]
}
