// A stopwatch that goes by the wall clock, since a pancake keeps cooking while a phone sleeps.
import json { Json }

// Both are in milliseconds. `zero` is the time of day at which a running watch reads zero.
pub type Stopwatch = running(zero: Int) | paused(reading: Int)
pub Stopwatch is Json

pub fn Stopwatch.reading(self, now: Int) -> Int {
  match self {
    :running(zero) => now - zero
    :paused(reading) => reading
  }
}

pub fn Stopwatch.toggled(self, now: Int) -> Stopwatch {
  claim result.reading(now) == @reading(now)
  claim (result is :paused(_)) == (self is :running(_))

  match self {
    :running(zero) => :paused(now - zero)
    :paused(reading) => :running(now - reading)
  }
}

pub fn Stopwatch.set_to(self, reading: Int, now: Int) -> Stopwatch {
  claim result.reading(now) == reading
  claim (result is :paused(_)) == (self is :paused(_))

  if self is :paused(_) { :paused(reading) } else { :running(now - reading) }
}

// The two clocks are rounded separately, and some browsers blur them.
const clock_jitter = 200

// The time between two looks, given how far the wall clock and the steady clock have moved. Only
// the wall clock is sure to count a sleep, and only the steady one can't be set back. Taking the
// larger each time would add up their jitter, and bring the flip forward.
pub fn elapsed(by_wall: Int, by_steady: Size) -> Size {
  claim if by_wall >= by_steady { result == by_wall }
  claim if by_wall < by_steady - 200 { result == by_steady }
  claim by_steady - 200 <= result <= max(by_wall, by_steady)

  if by_wall < by_steady - clock_jitter { by_steady } else { max(by_wall, 0) }
}

test "a clock's jitter doesn't add up" {
  expect [(26, 25), (24, 25), (100, 0), (0, 100)].sum(((wall, steady)) => elapsed(wall, steady))
    == 150
}

expect Stopwatch.running(1000).toggled(4000).toggled(9000).reading(9500) == 3500
