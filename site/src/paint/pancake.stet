// Turns a simulated griddle into pixels, at any moment up to the flip.
import ../rules/grid { cell_count, side }
import ../rules/griddle { Griddle }
import ../rules/heat { Heat }
import ../rules/timeline { Timeline }
import ./colors { Color }
import ./texture { blurred, eased, mix }

// Colors are looked up, with one for each half second of cooking.
const color_interval = 500.0

// Batter glistens for about this long, in milliseconds.
const wet_time = 40_000.0

const neighbors = [-side - 1, -side, -side + 1, -1, 1, side - 1, side, side + 1]

// All that doesn't change as the pancake cooks. The lists of F32 have an item for each cell.
pub type Pancake {
  pub readonly flip_at: Int,
  palette: List<Color>,
  // The cells that any batter reaches.
  covered: List<i32>,
  arrivals: List<F32>,
  // When each cell starts to brown. Heat spreads a little, so it's a blur of the arrivals.
  browning_starts: List<F32>,
  browning_rates: List<F32>,
  // The batter's height on top, where each line is a ridge, and underneath, where it's flat.
  ridges: List<F32>,
  slab: List<F32>,
}

pub fn Pancake.of(timeline: Timeline, griddle: Griddle, heat: Heat) -> Pancake {
  var covered = List<i32>(), arrivals = List.filled(cell_count, F32.infinity())
  var presence = List.filled(cell_count, F32(0.0)), times = List.filled(cell_count, F32(0.0))
  for cell in 0..cell_count {
    if griddle.owner(cell) is none { continue }
    covered.push(i32(cell))
    arrivals[cell] = F32(griddle.arrivals[cell])
    (presence[cell], times[cell]) = (1.0, arrivals[cell])
  }

  coverage = blurred(presence, 1)
  slab = blurred(coverage, 3)
  var starts = blurred(times, 1), rates = List.filled(cell_count, F32(0.0))
  for cell in covered {
    starts[cell] /= coverage[cell]

    // The rim curls away from the pan, so it stays paler.
    rates[cell] = F32(texture.grain(cell) * mix(0.7, 1.0, eased((F64(slab[cell]) - 0.5) / 0.3)))
  }

  Pancake {
    flip_at: timeline.flip_at,
    palette: palette_for(heat),
    covered,
    arrivals,
    browning_starts: starts,
    browning_rates: rates,
    ridges: blurred(griddle.depths.map(depth => (min(depth, 16.0) / 16.0).sqrt()), 1),
    slab,
  }
}

fn palette_for(heat: Heat) -> List<Color> {
  size = (F64(2 * heat.cook_time(:dark)) / color_interval).to_int_clamped() + 1
  List.filled_by(size, i => colors.after(F64(i) * color_interval, heat))
}

// The pan from above, with the browning shown through the batter. Each cell gets four bytes.
pub fn Pancake.paint_top(self, time: F64, edit pixels: [u8]) {
  for cell in @covered {
    age = time - F64(@arrivals[cell])
    if age <= 0.0 { continue }
    wetness = max(0.0, 1.0 - age / wet_time)
    light = 1.0 + mix(0.25, 0.5, wetness) * slope(@ridges, cell, side + 1)
    put(edit pixels, cell, @color(cell, time), light, @opacity(cell, time))
  }
}

// The side that was on the pan, as it's seen once it has been turned over from left to right.
pub fn Pancake.paint_flipped(self, edit pixels: [u8]) {
  time = F64(@flip_at)
  for cell in @covered {
    light = 1.0 + 0.6 * slope(@slab, cell, side - 1) + 0.05 * slope(@ridges, cell, side - 1)
    mirrored = cell + side - 1 - 2 * (cell % side)
    put(edit pixels, mirrored, @color(cell, time), light, @opacity(cell, time))
  }
}

fn Pancake.color(self, cell: Int, time: F64) -> read Color {
  cooked = (time - F64(@browning_starts[cell])) * F64(@browning_rates[cell])
  @palette[(cooked / color_interval).to_int_clamped(0, @palette.size - 1)]
}

// A cell with bare neighbors fades out, which smooths the batter's edge.
fn Pancake.opacity(self, cell: Int, time: F64) -> F64 {
  var wet_count = 0
  for step in neighbors {
    if F64(@arrivals[cell + step]) < time { wet_count += 1 }
  }

  eased(F64(wet_count - 2) / 6.0)
}

// It's positive where the surface rises away from the light, and so faces it.
fn slope(heights: [F32], cell: Int, away_from_light: Int) -> F64 {
  F64(heights[cell + away_from_light] - heights[cell - away_from_light])
}

fn put(edit pixels: [u8], cell: Int, color: Color, light: F64, opacity: F64) {
  // Batter's shadows are warm, so they lose more blue than red.
  pixels[4 * cell] = byte(color.red * mix(1.0, light, 0.7))
  pixels[4 * cell + 1] = byte(color.green * light)
  pixels[4 * cell + 2] = byte(color.blue * mix(1.0, light, 1.5))
  pixels[4 * cell + 3] = byte(255.0 * opacity)
}

fn byte(level: F64) -> u8 { u8(level.to_int_clamped(0, 255)) }
