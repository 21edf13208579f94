import ../rules/backing { Backing }
import ../rules/drawing { Drawing, Stroke }
import ../rules/geometry { Point }
import ../rules/helpers { at, distance_to_line, goes_round, line, scribbles }
import ../rules/plan
import ../rules/pour { Source }
import ../rules/settings { Settings }
import ../rules/shade { Shade }

// The pixel for a spot whose coordinates are multiples of half a millimeter.
fn pixel_of(spot: Point) -> Int { (spot.y / 5 + side / 2) * side + spot.x / 5 + side / 2 }

fn plate_of(timeline: Timeline, heat: Heat) -> List<u8> {
  var pixels = List.filled(4 * cell_count, u8(0))
  Pancake.of(timeline, Griddle.of(timeline), heat).paint_flipped(edit pixels)
  pixels
}

// How far outside a stroke's batter a spot of the drawing is, which is negative if it's inside.
fn distance_outside(stroke: Stroke, spot: Point, settings: Settings) -> F64 {
  edge = if stroke.is_filled { stroke.points + [stroke.points[0]] } else { stroke.points }
  distance = distance_to_line(spot, edge)
  is_inside = stroke.is_filled and goes_round(edge, spot)
  (if is_inside { -distance } else { distance }) - F64(5 * settings.line_width)
}

// The stroke that should show at a spot, going by the drawing alone: the first that was drawn of
// the darkest there. It's none if there's no stroke, or near an edge, where colors blend.
fn stroke_showing(strokes: [Stroke], spot: Point, settings: Settings) -> Int? {
  // The pancake's rim curls and catches the light, and only a round backing keeps it well away.
  inset = if settings.backing == :round { 12.0 } else { 38.0 }
  for shade in [Shade.dark, :brown, :golden, :pale] {
    for position, stroke in strokes {
      if stroke.shade != shade { continue }
      distance = distance_outside(stroke, spot, settings)
      if distance < -inset { return position }
      if distance <= 12.0 { return none }
    }
  }

  none
}

// A backing gets there before any stroke that's lighter than it.
fn first_on_the_pan(position: Int, shade: Shade, settings: Settings) -> (Source, Shade) {
  if settings.backing != :lace and settings.backing_shade.is_darker_than(shade) {
    (:backing, settings.backing_shade)
  } else {
    (:stroke(position), shade)
  }
}

// Green falls steadily as batter browns, so it stands for the color.
fn green_after(cooked: Int, rate: F64, heat: Heat) -> F64 {
  colors.after(F64(cooked) * rate, heat).green
}

test "on the plate, each stroke has the color of its own time on the pan, or a darker backing's" (
  seed: u32,
  settings: Settings,
) {
  set_time_limit(120s)
  (strokes, heat) = (scribbles(seed), settings.heat)
  timeline = plan.schedule(Drawing { strokes }, settings)
  pixels = plate_of(timeline, heat)

  // With no backing to level them, a patch's rows are ridges, which change the light by up to 5%.
  relief = if settings.backing == :lace { 0.05 } else { 0.0 }
  for x in -1100..=1100 by 15 {
    for y in -1100..=1100 by 15 {
      spot = Point { x, y }
      position = stroke_showing(strokes, spot, settings) else continue
      (source, shade) = first_on_the_pan(position, strokes[position].shade, settings)
      step = timeline.steps.first_where(it => it.pour.source == source)
        else panic("every stroke is poured, and so is a backing")
      grain = texture.grain(pixel_of(spot.mirrored()))

      // Batter takes up to a second to spread, and the palette has a color for each half second.
      lightest = green_after(heat.cook_time(shade) - 2000, grain, heat)
      darkest = green_after(timeline.flip_at - step.start, grain, heat)
      green = F64(pixels[4 * pixel_of(spot) + 1])
      expect darkest * (1.0 - relief) - 2.0 <= green <= lightest * (1.0 + relief) + 2.0
      expect pixels[4 * pixel_of(spot) + 3] == 255
    }
  }
}

// The shade that the middling point of each of four lines looks most like, from dark to pale.
fn looks_of_lines(settings: Settings) -> List<Shade> {
  strokes = Shade.all.map(it => line(it, at(0, 12 * it.darkness), at(100, 12 * it.darkness)))
  pixels = plate_of(plan.schedule(Drawing { strokes }, settings), settings.heat)
  Shade.all.filter_map(shade => {
    greens = List.filled_by(101, x => pixels[4 * pixel_of(at(x, 12 * shade.darkness)) + 1]).sorted()
    Shade.all.min_by(it => (colors.of_shade(it).green - F64(greens[50])).abs())
  })
}

// This goes by the colors alone, so it also covers the grain and the rim. With the bars any closer
// the grain outweighs the gap between shades, and the page warns that they'll run together.
test "even the narrowest line looks like its own shade, if the bars are three or more apart" {
  set_time_limit(120s)
  for pale_bar in 1..=7 {
    for dark_bar in pale_bar + 3..=10 {
      // A round backing would keep the pale line waiting for up to half the gap to golden.
      for backing in [Backing.lace, :cutout] {
        settings = Settings { line_width: 3, backing, heat: Heat { pale_bar, dark_bar } }
        expect looks_of_lines(settings) == [:dark, :brown, :golden, :pale]
      }
    }
  }
}

test "seen from above, batter shows once the nozzle has passed, and not before" {
  strokes = [line(:dark, at(0, 0), at(-100, 0)), line(:pale, at(0, 0), at(0, 50))]
  timeline = plan.schedule(Drawing { strokes }, Settings { backing: :lace })
  pancake = Pancake.of(timeline, Griddle.of(timeline), Heat {})

  // The dark line is poured from 0 to 2 seconds, and the pale one from 211 to 212.
  seen = [0.0, 1000.0, 2000.0, 211_000.0, 212_000.0].map(time => {
    var pixels = List.filled(4 * cell_count, u8(0))
    pancake.paint_top(time, edit pixels)
    [at(25, 0), at(75, 0), at(0, 25)].count(spot => pixels[4 * pixel_of(spot) + 3] == 255)
  })

  expect seen == [0, 1, 2, 2, 3]
}
