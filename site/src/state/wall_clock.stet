// The time of day, which jumps when the device sleeps or its clock is set.

// A page test can do neither to its browser, so it says here how far the clock has jumped.
pub port Jumps {
  total() -> Duration
}

pub data NoJumps {}

pub NoJumps is Jumps {
  fn total(self) -> Duration { 0s }
}

pub fn now() -> Int { (Clock.now() + Jumps.total()).ms() }
