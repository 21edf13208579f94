import test_tabs { wait }
import ../helpers { FakeSpeaker, start_cooking }
import ./speaker { Speaker }

with test_tabs, Speaker = FakeSpeaker {}

fn notes() -> List<F64> { Speaker.play_note.calls.map(call => call.args.pitch) }

test "the first six seconds have four notes: three pips and the call to pour" {
  _ = start_cooking()
  wait(6s)
  expect notes() == [660.0, 660.0, 660.0, 990.0]
}

test "no note is played while the browser keeps the page silent, nor saved up for later" {
  tab = start_cooking()
  Speaker.is_allowed = false
  wait(4500ms)
  tab.press("a")
  wait(1500ms)
  expect notes() == [990.0]
}
