import json { Json }
import ./backing { Backing, BackingShade }
import ./heat { Heat }
import ./pour { LineWidth }
import ./timeline { Pace }

pub table Guidance | label: Str    | hint: Str {
  keep_time        | "Keep time"   | "The guide runs on by itself."
  wait_for_me      | "Wait for me" | "The guide stays on each pour until you press Poured."
}

pub Guidance is Json

// All that a plan depends on, apart from the drawing, and how the cook is taken through it.
pub data Settings is Json {
  line_width: LineWidth = 4,
  backing: Backing = :cutout,
  backing_shade: BackingShade = :pale,
  pace: Pace = :steady,
  heat: Heat = Heat {},
  guidance: Guidance = :keep_time,
}
