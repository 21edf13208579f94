import ./drawing { Drawing }
import ./helpers { at, line }
import ./plan
import ./settings { Settings }

// Each ring takes 2 seconds, and the cook takes this long over the first few.
fn lag_after(lengths: [Int]) -> Int {
  strokes = List.filled(5, line(:dark, at(0, 0), at(100, 0)))
  poured =
    List.filled_by(lengths.size, i => Span { start: i * 60_000, end: i * 60_000 + lengths[i] })
  of(plan.schedule(Drawing { strokes }, Settings { backing: :lace }), poured)
}

test "the lag is the middle overrun, or the smaller of two" {
  expect lag_after([]) == 0 and lag_after([5000]) == 3000
  expect lag_after([5000, 3000]) == 1000 and lag_after([5000, 3000, 6000]) == 3000
  expect lag_after([50_000, 2100, 2300, 2200]) == 200
}

test "it's kept from 0 to 5 seconds, and a quick pour still counts toward the middle" {
  expect [400, 2000, 7000, 7001].map(length => lag_after([length])) == [0, 0, 5000, 5000]
  expect lag_after([1000, 1000, 6000]) == 0 and lag_after([1000, 3000, 6000]) == 1000
}
