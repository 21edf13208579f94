import ./drawing { Drawing, Stroke }
import ./helpers { at, line }
import ./plan
import ./settings { Settings }

fn timeline_of(strokes: [Stroke]) -> Timeline {
  plan.schedule(Drawing { strokes }, Settings { backing: :lace })
}

test "a pale line drawn over a dark one leaves it dark, and so does one drawn under it" (
  is_pale_first: Bool,
) {
  (dark, pale) = (line(:dark, at(0, -20), at(0, 20)), line(:pale, at(-20, 0), at(20, 0)))
  timeline = timeline_of(if is_pale_first { [pale, dark] } else { [dark, pale] })
  griddle = Griddle.of(timeline)
  shades = [0, 2, 3, 22, 23].map(x => griddle.shade_at(grid.cell_at(at(x, 0)), timeline))
  expect shades == [some(Shade.dark), some(Shade.dark), some(Shade.pale), some(Shade.pale), none]
}

test "batter arrives as the nozzle passes, and then spreads" {
  griddle = Griddle.of(timeline_of([line(:dark, at(0, 0), at(-100, 0))]))

  // The line takes two seconds, and is 4 mm wide.
  expect F64(griddle.arrivals[grid.cell_at(at(50, 0))]).is_near(1000.0, 20.0)
  expect F64(griddle.arrivals[grid.cell_at(at(50, 2))]).is_near(1900.0, 20.0)
}

test "batter that lands on other batter doesn't change when that arrived" {
  dark = line(:dark, at(0, 0), at(-100, 0))
  alone = Griddle.of(timeline_of([dark]))
  crossed = Griddle.of(timeline_of([dark, line(:golden, at(-50, -20), at(-50, 20))]))
  cell = grid.cell_at(at(50, 1))
  expect crossed.arrivals[cell] == alone.arrivals[cell]
}

test "a line that crosses itself keeps the time of its first pass" {
  // It starts along 100 mm, which takes two seconds, and later cuts across the middle of that.
  points = [at(50, 0), at(-50, 0), at(-50, 50), at(0, 50), at(0, -50)]
  griddle = Griddle.of(timeline_of([Stroke { shade: :dark, points }]))
  expect F64(griddle.arrivals[grid.cell_at(at(0, 0))]).is_near(1000.0, 20.0)
  expect F64(griddle.arrivals[grid.cell_at(at(0, -25))]).is_near(5500.0, 20.0)
}
