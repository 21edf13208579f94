import json { Json }
import ./backing { Backing }
import ./heat { Heat }
import ./pour { LineWidth }
import ./timeline { Pace }

// All that a plan depends on, apart from the drawing.
pub data Settings is Json {
  line_width: LineWidth = 4,
  backing: Backing = :cutout,
  pace: Pace = :steady,
  heat: Heat = Heat {},
}
