// How far a rehearsal has got. It runs much faster than life, and hurries through the waits.
import ./stages { Stage }

const pouring_speed = 10.0
const waiting_speed = 45.0

// How long the flip takes on the screen, in milliseconds.
const flip_time = 1100.0

// Once `time` has reached the flip, `turn` goes from 0 to 1 as the pancake turns over.
pub data Playhead { time: Int = 0, turn: F64 = 0.0 }

pub fn Playhead.at(time: Int, flip_at: Int) -> Playhead {
  if time < flip_at { Playhead { time } } else { Playhead { time: flip_at, turn: 1.0 } }
}

// Shows a stage with all of its work done.
pub fn Playhead.at_end_of(stage: Stage) -> Playhead {
  if stage.job == :flip {
    Playhead { time: stage.end, turn: 1.0 }
  } else {
    Playhead { time: stage.end - 1 }
  }
}

pub fn Playhead.is_over(self) -> Bool { @turn == 1.0 }

// It stops at the end of a stage, so that a wait's speed doesn't carry it over a short pour.
pub fn Playhead.after(self, elapsed: F64, all_stages: [Stage]) -> Playhead {
  stage = all_stages[stages.position_at(all_stages, @time) else 0]
  if stage.job == :flip {
    return Playhead { time: stage.end, turn: min(@turn + elapsed / flip_time, 1.0) }
  }

  speed = if stage.job == :wait { waiting_speed } else { pouring_speed }
  Playhead { time: min(@time + (elapsed * speed).to_int_clamped(), stage.end) }
}

test "a playhead pours, hurries through the wait, and turns the pancake over" {
  all_stages = [
    Stage { job: :backing(:pale), start: 0, end: 8000, first: 0, count: 1 },
    Stage { job: :wait, start: 8000, end: 40_000, first: 1 },
    Stage { job: :flip, start: 40_000, end: 40_000, first: 1 },
  ]
  var playhead = Playhead {}, seen = List<(Int, F64)>()
  while not playhead.is_over() {
    playhead = playhead.after(550.0, all_stages)
    seen.push((playhead.time, playhead.turn))
  }

  expect seen
    == [(5500, 0.0), (8000, 0.0), (32_750, 0.0), (40_000, 0.0), (40_000, 0.5), (40_000, 1.0)]
}
