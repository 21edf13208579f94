// Finds the outlines that scissors would follow to cut a drawing out. It works on a coarse grid,
// since a backing is poured too wide for small details to matter.
import ./geometry { Point, millimeter, paper_radius }

const tile_size = 2 * millimeter

// A gap of up to twice this many tiles counts as closed, since a hand-drawn loop seldom quite is.
const slack = 3

// There's room for the outside to get all the way round, even after the lines have been thickened.
const middle = paper_radius / tile_size + slack + 2
const side = 2 * middle + 1

data Tile { x: Int, y: Int }

// Right, down, left and up. Each is a right turn from the one before.
const headings = [(1, 0), (0, 1), (-1, 0), (0, -1)]

type Mask { marks: List<Bool> = List.filled(side * side, false) }

fn Tile.is_on_grid(self) -> Bool { 0 <= @x < side and 0 <= @y < side }
fn Tile.moved(self, by: (Int, Int)) -> Tile { Tile { x: @x + by.0, y: @y + by.1 } }

fn Mask.has(self, tile: Tile) -> Bool { tile.is_on_grid() and @marks[tile.y * side + tile.x] }

fn Mask.add(edit self, tile: Tile) {
  if tile.is_on_grid() { @marks[tile.y * side + tile.x] = true }
}

fn Mask.tiles(self) -> List<Tile> {
  var tiles = List<Tile>()
  for i, is_marked in @marks {
    if is_marked { tiles.push(Tile { x: i % side, y: i / side }) }
  }

  tiles
}

// One outline for each island, leaving out the holes.
pub fn outlines(points: [Point]) -> List<List<Point>> {
  var drawn = Mask {}
  for point in points { drawn.add(Tile { x: tile_at(point.x), y: tile_at(point.y) }) }
  body = Mask {
    marks: drawn.thickened().outside().thickened().marks.map(is_outside => not is_outside),
  }

  var found = List<List<Point>>(), visited = Mask {}
  for tile in body.tiles() {
    if body.has(tile.moved((0, -1))) or visited.has(tile) { continue }
    found.push(smoothed(body.walk_round(tile, edit visited)))
  }

  found
}

fn tile_at(position: Int) -> Int { (position + tile_size / 2).floor_div(tile_size) + middle }

fn Mask.thickened(self) -> Mask {
  var thick = copy self
  for tile in @tiles() {
    if headings.all(heading => @has(tile.moved(heading))) { continue }
    for y in -slack..=slack {
      for x in -slack..=slack {
        if x * x + y * y <= slack * slack + 1 { thick.add(tile.moved((x, y))) }
      }
    }
  }

  thick
}

// The unmarked tiles that can be reached from a corner of the grid.
fn Mask.outside(self) -> Mask {
  var reached = Mask {}, waiting: List<Tile> = [Tile { x: 0, y: 0 }]
  while waiting.pop() is some(tile) {
    if not tile.is_on_grid() or @has(tile) or reached.has(tile) { continue }
    reached.add(tile)
    for heading in headings { waiting.push(tile.moved(heading)) }
  }

  reached
}

// The four tiles that meet at a tile's top left corner. For each heading, the one at that position
// is ahead on the left, and the next is ahead on the right.
const round_a_corner = [(0, -1), (0, 0), (-1, 0), (-1, -1)]

// Walks clockwise between the tiles, from the top left corner of `start`, and returns the corners
// that it passes. It adds to `visited` each tile whose top edge it goes along.
fn Mask.walk_round(self, start: Tile, edit visited: Mask) -> List<Tile> {
  var corners = List<Tile>(), corner = start, heading = 0
  loop {
    corners.push(corner)
    if heading == 0 { visited.add(corner) }
    corner = corner.moved(headings[heading])
    if @has(corner.moved(round_a_corner[heading])) {
      heading = (heading + 3) % 4
    } else if not @has(corner.moved(round_a_corner[(heading + 1) % 4])) {
      heading = (heading + 1) % 4
    }

    if corner == start and heading == 0 { return corners }
  }
}

// Averages away the grid's staircase.
fn smoothed(corners: [Tile]) -> List<Point> {
  List.filled_by(corners.size, i => {
    near = List.filled_by(6, offset => corners[(i + offset) % corners.size])
    Point.on_paper(mean_position(near.map(it => it.x)), mean_position(near.map(it => it.y)))
  })
}

fn mean_position(lines: [Int]) -> F64 {
  (F64(lines.sum()) / F64(lines.size) - F64(middle) - 0.5) * F64(tile_size)
}
