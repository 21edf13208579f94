// A stopwatch that goes by the wall clock, since a pancake keeps cooking while a phone sleeps.
import json { Json }

// Both are in milliseconds. `zero` is the time of day at which a running watch reads zero.
pub type Stopwatch = running(zero: Int) | paused(reading: Int)
pub Stopwatch is Json

pub fn Stopwatch.reading(self, now: Int) -> Int {
  match self {
    :running(zero) => now - zero
    :paused(reading) => reading
  }
}

pub fn Stopwatch.toggled(self, now: Int) -> Stopwatch {
  claim result.reading(now) == @reading(now)
  claim (result is :paused(_)) == (self is :running(_))

  match self {
    :running(zero) => :paused(now - zero)
    :paused(reading) => :running(now - reading)
  }
}

pub fn Stopwatch.set_to(self, reading: Int, now: Int) -> Stopwatch {
  claim result.reading(now) == reading
  claim (result is :paused(_)) == (self is :paused(_))

  if self is :paused(_) { :paused(reading) } else { :running(now - reading) }
}

expect Stopwatch.running(1000).toggled(4000).toggled(9000).reading(9500) == 3500
