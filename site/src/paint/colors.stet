// The color of batter as it cooks.
import ../rules/heat { Heat }
import ../rules/shade { Shade }

pub data Color { red: F64, green: F64, blue: F64 }
pub Color is vector

pub fn Color.css(self) -> Text { "rgb({@red} {@green} {@blue})" }

pub const raw = Color { red: 253.0, green: 246.0, blue: 222.0 }
const burnt = Color { red: 40.0, green: 22.0, blue: 14.0 }

pub table of_shade(shade: Shade) -> Color {
  :dark   => Color { red: 92.0, green: 45.0, blue: 18.0 }
  :brown  => Color { red: 168.0, green: 95.0, blue: 35.0 }
  :golden => Color { red: 226.0, green: 165.0, blue: 76.0 }
  :pale   => Color { red: 247.0, green: 224.0, blue: 168.0 }
}

// Batter reaches each shade at that shade's cooking time, and burns in twice the darkest's.
pub fn after(cook_time: F64, heat: Heat) -> Color {
  stops = Shade.all.reversed().map(shade => (F64(heat.cook_time(shade)), of_shade(shade)))
    + [(F64(2 * heat.cook_time(:dark)), burnt)]
  var from = (0.0, raw)
  for to in stops {
    if cook_time <= to.0 {
      return from.1 + (to.1 - from.1) * (max(cook_time - from.0, 0.0) / (to.0 - from.0))
    }

    from = to
  }

  burnt
}

expect after(0.0, Heat {}) == raw
expect after(200_000.0, Heat {}) == of_shade(:brown)
expect after(30_000.0, Heat {}) == Color { red: 250.0, green: 235.0, blue: 195.0 }
expect after(90_000.0, Heat { pale_bar: 1, dark_bar: 3 }) == of_shade(:dark)
expect after(1e9, Heat {}) == burnt
