import ./drawing { Stroke }
import ./geometry { Point }
import ./helpers { at, line, scribbles }

// The strokes are poured 4 mm wide, and the bridges' ends are given as they're poured.
fn bridge_ends(strokes: [Stroke]) -> List<(Point, Point)> {
  pours = List.filled_by(strokes.size, i => Pour.of_stroke(i, strokes[i], 4))
  bridges_for(pours, 40).map(bridge => {
    points = bridge.path.points
    (points[0], points[points.size - 1])
  })
}

fn upright(x: Int) -> Stroke { line(:dark, at(x, 0), at(x, 20)) }

expect bridge_ends([]) == []
expect bridge_ends([upright(0)]) == []

test "lines that cross need no bridge" {
  expect bridge_ends([upright(0), line(:golden, at(-20, 10), at(20, 10))]) == []
}

test "lines that only graze each other get a bridge" {
  expect bridge_ends([upright(0), upright(2)]) == []
  expect bridge_ends([upright(0), upright(3)]) == [(at(0, 0), at(-3, 0))]
}

test "a bridge crosses where the gap is narrowest" {
  slope = line(:brown, at(40, -30), at(15, 12))
  expect bridge_ends([upright(0), slope]) == [(at(0, 12), at(-15, 12))]
}

test "each part is joined to its neighbor, whatever order they were drawn in" {
  expect bridge_ends([upright(0), upright(60), upright(30)])
    == [(at(0, 0), at(-30, 0)), (at(-30, 0), at(-60, 0))]
}

test "parts that a later stroke joins need no bridge" {
  expect bridge_ends([upright(0), upright(60), line(:pale, at(0, 5), at(60, 5))]) == []
}

// Counts the parts the slow way, by comparing every dab with every other.
fn count_parts(pours: [Pour]) -> Int {
  var part_of = List.filled_by(pours.size, i => i)
  for i, a in pours {
    for j, b in pours {
      reach = F64(a.radius + b.radius - 15)
      if a.path.points.any(p => b.path.points.any(q => p.distance(q) <= reach)) {
        (merged, kept) = (part_of[i], part_of[j])
        part_of = part_of.map(part => if part == merged { kept } else { part })
      }
    }
  }

  Set.of(part_of).size
}

test "there's one bridge fewer than there are parts" (ends: [(i8, i8, i8, i8)]) {
  pours = ends.map(((x, y, to_x, to_y)) => {
    stroke = line(:dark, Point { x, y }, Point { x: to_x, y: to_y })
    Pour.of_stroke(0, stroke, 3)
  })

  expect bridges_for(pours, 40).size == max(count_parts(pours) - 1, 0)
}

// The gaps that are crossed if the two nearest parts are joined, again and again.
fn narrowest_gaps(pours: [Pour]) -> List<Int> {
  var pairs = List<(Int, Int, Int)>()
  for i, a in pours {
    for j, b in pours[..i] {
      gaps = a.path.points.filter_map(p => b.path.points.map(q => p.squared_distance(q)).min())
      pairs.push((gaps.min() else panic("a path has a point"), i, j))
    }
  }

  var part_of = List.filled_by(pours.size, i => i), crossed = List<Int>()
  for (squared, i, j) in pairs.sorted() {
    (merged, kept) = (part_of[i], part_of[j])
    part_of = part_of.map(part => if part == merged { kept } else { part })

    // Lines 4 mm wide hold if their middles are within 2.5 mm.
    if merged != kept and squared > 25 * 25 { crossed.push(squared) }
  }

  crossed
}

test "no shorter bridges would join a drawing" (seed: u32) {
  set_time_limit(120s)
  lines = scribbles(seed).map(stroke => Stroke { ..stroke, is_filled: false })
  expect bridge_ends(lines).map(((from, to)) => from.squared_distance(to)).sorted()
    == narrowest_gaps(lines.map(stroke => Pour.of_stroke(0, stroke, 4)))
}
