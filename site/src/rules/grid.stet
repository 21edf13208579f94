// The simulated griddle is a square of cells, half a millimeter across, numbered row by row.
import ./geometry { Point }

pub const cell_size = 5

// The grid reaches a centimeter past the paper, which is further than any batter spreads.
const middle = 240
pub const side = 2 * middle + 1
pub const cell_count = side * side

pub type Cell = Int where 0 <= it < cell_count

// Where the middle of a column or a row is on the pan.
pub fn position_of(line: Int) -> Int { (line - middle) * cell_size }

// The last column or row whose middle isn't past a position.
pub fn line_at(position: Int) -> Int { position.floor_div(cell_size) + middle }

pub fn cell_at(point: Point) -> Cell { line_at(point.y) * side + line_at(point.x) }

pub fn squared_distance(column: Int, row: Int, point: Point) -> Int {
  (across, down) = (position_of(column) - point.x, position_of(row) - point.y)
  across * across + down * down
}

expect cell_at(Point { x: 0, y: 0 }) == cell_count / 2
expect squared_distance(middle + 6, middle, Point { x: 0, y: -40 }) == 50 * 50
