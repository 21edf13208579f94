// Pours a timeline onto a simulated griddle. Batter only browns where it touches the pan, so each
// cell belongs to the first pour that reaches it, and later ones just lie on top.
import ./geometry { Point }
import ./grid { Cell, cell_count, side }
import ./pour { Pour, Radius }
import ./shade { Shade }
import ./timeline { Step, Timeline }

// How long a dab takes to spread to its full width, in milliseconds. It's less than the time
// between pours, so each has settled before the next begins.
const spread_time = 900

const bare = -1

// Each list has an item for every cell.
pub type Griddle {
  // The position of the step whose batter is on the pan, or `bare`.
  owners: List<i32>,
  // When that batter got there, in milliseconds. It means nothing for a bare cell.
  pub readonly arrivals: List<Int>,
  // How far inside the edge of a dab the cell is, at most, which stands for the batter's thickness.
  pub readonly depths: List<F32>,
}
  claim @owners.size == cell_count and @arrivals.size == cell_count

pub fn Griddle.owner(self, cell: Cell) -> Int? {
  if @owners[cell] == bare { none } else { Int(@owners[cell]) }
}

// The middle cell is at 0, 0, and the others are half a millimeter apart.
spec fn offset_of(line: Int) -> Int { (line - side / 2) * 5 }

spec fn dab_covers(point: Point, radius: Radius, cell: Int) -> Bool {
  (across, down) = (offset_of(cell % side) - point.x, offset_of(cell / side) - point.y)
  across * across + down * down <= radius * radius
}

pub spec fn covers(pour: Pour, cell: Int) -> Bool {
  any point in pour.path.points { dab_covers(point, pour.radius, cell) }
}

// `owner` is the first of the steps that covers the cell, or none if none of them does.
pub spec fn is_first_pour(owner: Int?, steps: [Step], cell: Int) -> Bool {
  if owner is some(first) {
    0 <= first < steps.size
      and covers(steps[first].pour, cell)
      and every earlier in 0..first { not covers(steps[earlier].pour, cell) }
  } else {
    every step in steps { not covers(step.pour, cell) }
  }
}

// Batter gets to a cell while its owner is being poured, or less than a second afterward.
spec fn arrives_with(owner: Int?, arrival: Int, steps: [Step]) -> Bool {
  if owner is some(first) {
    0 <= first < steps.size and steps[first].start <= arrival < steps[first].end + 1000
  }
}

pub spec fn Griddle.is_poured_from(self, timeline: Timeline) -> Bool {
  every cell in 0..cell_count {
    is_first_pour(@owner(cell), timeline.steps, cell)
      and arrives_with(@owner(cell), @arrivals[cell], timeline.steps)
  }
}

pub fn Griddle.of(timeline: Timeline) -> Griddle {
  claim result.is_poured_from(timeline)

  var griddle = Griddle {
    owners: List.filled(cell_count, i32(bare)),
    arrivals: List.filled(cell_count, 0),
    depths: List.filled(cell_count, F32(0.0)),
  }

  for position, step in timeline.steps {
    invariant every cell in 0..cell_count {
      is_first_pour(griddle.owner(cell), timeline.steps[..position], cell)
    }

    invariant every cell in 0..cell_count {
      arrives_with(griddle.owner(cell), griddle.arrivals[cell], timeline.steps)
    }

    griddle.pour(step, i32(position))
  }

  griddle
}

spec fn owner_after(before: Int, is_covered: Bool, newcomer: Int) -> Int {
  if before == bare and is_covered { newcomer } else { before }
}

// Each cell is either as it was, or was reached by `owner` at some time from `from` to `to`.
spec fn Griddle.is_only_wetted(self, before: Griddle, owner: Int, from: Int, to: Int) -> Bool {
  every cell in 0..cell_count {
    (@owners[cell] == before.owners[cell] and @arrivals[cell] == before.arrivals[cell])
      or (@owners[cell] == owner and from <= @arrivals[cell] <= to)
  }
}

fn Griddle.pour(edit self, step: Step, owner: i32) {
  require owner != bare
  claim @is_only_wetted(old self, owner, step.start, step.end + spread_time)
  claim every cell in 0..cell_count {
    @owners[cell] == owner_after(old @owners[cell], covers(step.pour, cell), owner)
  }

  (points, radius) = (step.pour.path.points, step.pour.radius)
  for i, point in points {
    invariant every cell in 0..cell_count {
      is_covered = any done in 0..i { dab_covers(points[done], radius, cell) }
      @owners[cell] == owner_after(old @owners[cell], is_covered, owner)
    }

    landed = step.start + (step.end - step.start) * i / points.size
    @dab(point, radius, owner, landed)
  }
}

fn Griddle.dab(edit self, point: Point, radius: Radius, owner: i32, landed: Int) {
  claim @is_only_wetted(old self, owner, landed, landed + spread_time)
  claim every cell in 0..cell_count {
    @owners[cell] == owner_after(old @owners[cell], dab_covers(point, radius, cell), owner)
  }

  prove every cell in 0..cell_count {
    if dab_covers(point, radius, cell) { is_in_square(point, radius, cell) }
  } by {
    a_circle_fits_its_square(
      offset_of(cell % side) - point.x,
      offset_of(cell / side) - point.y,
      radius,
    )
  }

  for row in grid.line_at(point.y - radius)..grid.line_at(point.y + radius) + 1 {
    invariant @is_only_wetted(old self, owner, landed, landed + spread_time)

    // The rows above this one have had their part of the dab.
    invariant every cell in 0..cell_count {
      is_covered = cell < row * side and dab_covers(point, radius, cell)
      @owners[cell] == owner_after(old @owners[cell], is_covered, owner)
    }

    for column in grid.line_at(point.x - radius)..grid.line_at(point.x + radius) + 1 {
      invariant every cell in 0..cell_count {
        is_covered = cell < row * side + column and dab_covers(point, radius, cell)
        @owners[cell] == owner_after(old @owners[cell], is_covered, owner)
      }

      squared = grid.squared_distance(column, row, point)
      if squared > radius * radius { continue }
      @wet(row * side + column, F64(squared).sqrt(), F64(radius), owner, landed)
    }
  }
}

spec fn is_in_square(point: Point, radius: Radius, cell: Int) -> Bool {
  grid.line_at(point.x - radius) <= cell % side <= grid.line_at(point.x + radius)
    and grid.line_at(point.y - radius) <= cell / side <= grid.line_at(point.y + radius)
}

proof fn a_circle_fits_its_square(x: Int, y: Int, radius: Int) {
  require radius >= 0 and x * x + y * y <= radius * radius
  claim -radius <= x <= radius and -radius <= y <= radius
}

// The middle of a dab lands at once, and its rim creeps out more and more slowly.
fn Griddle.wet(edit self, cell: Cell, distance: F64, radius: F64, owner: i32, landed: Int) {
  @depths[cell] = max(@depths[cell], F32(radius - distance))
  is_bare = @owners[cell] == bare
  if not is_bare and (@owners[cell] != owner or @arrivals[cell] <= landed) { return }
  outward = distance / radius
  creep = F64(spread_time) * outward * outward * outward
  arrival = landed + creep.to_int_clamped(0, spread_time)
  if is_bare or arrival < @arrivals[cell] { (@owners[cell], @arrivals[cell]) = (owner, arrival) }
}

// The shade that a cell is meant to have when the pancake is flipped.
pub fn Griddle.shade_at(self, cell: Cell, timeline: Timeline) -> Shade? {
  timeline.steps[try @owner(cell)].pour.shade
}

// No line is lost under lighter batter: wherever a pour goes, the result is at least that dark.
pub proof fn the_darker_line_shows(timeline: Timeline, griddle: Griddle, cell: Cell, step: Step) {
  require timeline.is_darkest_first() and is_first_pour(griddle.owner(cell), timeline.steps, cell)
  require timeline.steps.has(step) and covers(step.pour, cell)
  claim griddle.shade_at(cell, timeline) is some(shade)
    and not step.pour.shade.is_darker_than(shade)
}

// A cell's color comes from when its batter arrived, so this is what makes a darker shade darker.
pub proof fn darker_cells_cook_longer(timeline: Timeline, griddle: Griddle, a: Cell, b: Cell) {
  require timeline.is_darkest_first() and griddle.is_poured_from(timeline)
  claim if griddle.shade_at(a, timeline) is some(darker)
      and griddle.shade_at(b, timeline) is some(lighter)
      and darker.is_darker_than(lighter) {
    griddle.arrivals[a] < griddle.arrivals[b]
  }
}
