import ./cue
import ./joining

test "the bars cook for five minutes down to half a minute" {
  strip = schedule()
  expect strip.steps.map(step => (strip.flip_at - step.end) / 1000)
    == [300, 270, 240, 210, 180, 150, 120, 90, 60, 30]
}

test "the strip flips in one piece, with no need of a bridge" {
  expect joining.bridges_for(schedule().steps.map(step => step.pour), hard_squeeze).is_empty()
}

test "the guide counts the bars across the whole strip" {
  expect cue.at(schedule(), 61_000).figure == "3 of 10"
}
