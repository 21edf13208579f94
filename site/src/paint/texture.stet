// Noise and blurring, for fields that have a number for each of the griddle's cells.
import ../rules/grid { cell_count, side }

// How fast a cell browns, which is about 1. A real pancake is mottled, and has pinholes where
// bubbles kept it off the pan.
pub fn grain(cell: Int) -> F64 {
  (x, y) = (F64(cell % side), F64(cell / side))
  mottle = 0.13 * noise(x / 37.0, y / 37.0) + 0.09 * noise((x + y) / 9.0, (x - y + 500.0) / 9.0)
  pinhole = max(0.0, noise((2.0 * x + y) / 5.1, (2.0 * y - x + 500.0) / 5.1) - 0.4)
  1.0 + mottle - 1.4 * pinhole
}

// It varies smoothly, between -0.5 and 0.5.
fn noise(x: F64, y: F64) -> F64 {
  (column, row) = (x.to_int_clamped(0, 9999), y.to_int_clamped(0, 9999))
  (across, down) = (eased(x - F64(column)), eased(y - F64(row)))
  above = mix(scatter(column, row), scatter(column + 1, row), across)
  below = mix(scatter(column, row + 1), scatter(column + 1, row + 1), across)
  mix(above, below, down)
}

fn scatter(x: Int, y: Int) -> F64 {
  var hash = (u32.wrap(x) *% 374_761_393) +% (u32.wrap(y) *% 668_265_263)
  hash = (hash ^ (hash >> 13)) *% 1_274_126_177
  F64(hash >> 16) / 65_535.0 - 0.5
}

pub fn eased(share: F64) -> F64 {
  t = share.clamp(0.0, 1.0)
  t * t * (3.0 - 2.0 * t)
}

pub fn mix(from: F64, to: F64, share: F64) -> F64 { from + (to - from) * share }

// Each cell becomes the mean of the square that reaches this many cells round it.
pub fn blurred(field: [F32], reach: Int) -> List<F32> {
  blurred_along(blurred_along(field, reach, 1), reach, side)
}

// The grid's rim is always bare, so it does no harm that one row runs on into the next.
fn blurred_along(field: [F32], reach: Int, stride: Int) -> List<F32> {
  (margin, count) = (reach * stride, F64(2 * reach + 1))
  var means = List.filled(cell_count, F32(0.0))
  for cell in margin..cell_count - margin {
    var sum = 0.0
    for near in cell - margin..=cell + margin by stride { sum += F64(field[near]) }
    means[cell] = F32(sum / count)
  }

  means
}

test "blurring spreads one cell evenly over its neighbors" {
  var field = List.filled(cell_count, F32(0.0))
  field[10 * side + 10] = 9.0
  expect blurred(field, 1)[11 * side + 8..11 * side + 13] == [0.0, 1.0, 1.0, 1.0, 0.0]
}

test "the grain averages out, and no cell browns much faster than the rest" {
  rates = List.filled_by(cell_count, cell => grain(cell))
  expect (rates.sum() / F64(cell_count)).is_near(1.0, 0.01)
  expect rates.all(rate => 0.75 <= rate <= 1.11)
}
