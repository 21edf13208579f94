// A test strip is a row of bars that are poured half a minute apart and flipped together, which
// shows how this batter browns on this pan.
import ./geometry { Point, millimeter }
import ./heat { Bar, bar_count, time_per_bar }
import ./path { Path }
import ./pour { Pour, hard_squeeze }
import ./timeline { Order, Timeline }

const bar_spacing = 19 * millimeter

pub fn schedule() -> Timeline {
  orders = List.filled_by(bar_count, i => order_for(bar_count - i))
  Timeline.of(orders, :steady)
}

// The bars go from left to right, so that the palest is on the left once the strip is flipped.
// Each is poured down one side and up the other, and overlaps its neighbors.
fn order_for(bar: Bar) -> Order {
  middle = (bar_count + 1 - 2 * bar) * bar_spacing / 2
  corners =
    [(-35, -220), (-35, 220), (35, 220), (35, -220)].map(((x, y)) => Point { x: middle + x, y })
  pour = Pour { source: :test_bar, shade: :pale, path: Path.through(corners), radius: hard_squeeze }
  Order { pour, cook_time: bar * time_per_bar }
}
