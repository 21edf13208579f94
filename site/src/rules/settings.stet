import json { Json }
import ./backing { Backing, BackingShade }
import ./heat { Heat }
import ./pour { LineWidth }
import ./run { Guidance }
import ./timeline { Pace }

// All that a plan depends on, apart from the drawing, and how the cook is taken through it.
pub data Settings is Json {
  line_width: LineWidth = 4,
  backing: Backing = :cutout,
  backing_shade: BackingShade = :pale,
  pace: Pace = :steady,
  heat: Heat = Heat {},
  guidance: Guidance = :keep_time,
}
