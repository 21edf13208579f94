// How fast the cook's griddle browns batter, as read from a test strip. Times are in milliseconds.
import json { Json }
import ./shade { Shade }

pub const second = 1000

// Each bar of a test strip has cooked this much longer than the one before it.
pub const time_per_bar = 30 * second
pub const bar_count = 10

// Bars are counted from the pale end of the strip.
pub type Bar = Int where 1 <= it <= bar_count

// The first bar that cooked through, and the first that reached the darkest shade. The defaults
// are a guess for a medium-low heat.
pub data Heat is Json { pale_bar: Bar = 2, dark_bar: Bar = 9 } where pale_bar < dark_bar

// The time that batter takes to reach a shade. The middle two are evenly spaced between the others.
pub fn Heat.cook_time(self, shade: Shade) -> Int {
  @pale_bar * time_per_bar + (@dark_bar - @pale_bar) * (time_per_bar / 3) * shade.darkness
}

// Each of these moves the other bar out of the way if it has to.
pub fn Heat.with_pale_bar(self, bar: Bar) -> Heat {
  require bar < bar_count
  claim result.pale_bar == bar and if bar < @dark_bar { result.dark_bar == @dark_bar }

  Heat { pale_bar: bar, dark_bar: max(@dark_bar, bar + 1) }
}

pub fn Heat.with_dark_bar(self, bar: Bar) -> Heat {
  require bar > 1
  claim result.dark_bar == bar and if bar > @pale_bar { result.pale_bar == @pale_bar }

  Heat { pale_bar: min(@pale_bar, bar - 1), dark_bar: bar }
}

pub proof fn darker_takes_longer(heat: Heat, a: Shade, b: Shade) {
  claim heat.cook_time(:pale) == heat.pale_bar * time_per_bar
  claim heat.cook_time(:dark) == heat.dark_bar * time_per_bar
  claim if a.is_darker_than(b) { heat.cook_time(a) > heat.cook_time(b) }
}

expect Shade.all.map(shade => Heat {}.cook_time(shade) / second) == [270, 200, 130, 60]
