// How much longer than its ring the cook takes over a pour.
import ./heat { second }
import ./timeline { Span, Timeline }

pub type Lag = Int where 0 <= it <= longest

const longest = 5 * second

// It's a median, so one pour that was left unpressed doesn't hurry all the rest.
pub fn of(plan: Timeline, poured: [Span]) -> Lag {
  require poured.size <= plan.steps.size
  claim if poured.is_empty() { result == 0 } else { is_median(result, overruns(plan, poured)) }

  if poured.is_empty() { return 0 }
  sorted = overruns(plan, poured).sorted()
  middle = (poured.size - 1) / 2
  lag = sorted[middle].clamp(0, longest)
  proof counts_in_order(sorted, middle, lag)
  lag
}

// In a sorted list, a value's position says how many are on each side of it.
proof fn counts_in_order(values: [Int], middle: Int, lag: Int) {
  require 0 <= middle < values.size
  require every i, value in values {
    if i <= middle { value <= values[middle] }
  }

  require every i, value in values {
    if i >= middle { value >= values[middle] }
  }

  claim if lag >= values[middle] { values.count(value => value <= lag) > middle }
  claim if lag <= values[middle] { values.count(value => value >= lag) >= values.size - middle }
}

// Unless it's at a limit, at least half of the values are no more, and over half are no less.
spec fn is_median(lag: Int, values: [Int]) -> Bool {
  (lag == 5000 or 2 * values.count(value => value <= lag) >= values.size)
    and (lag == 0 or 2 * values.count(value => value >= lag) > values.size)
}

fn overruns(plan: Timeline, poured: [Span]) -> List<Int> {
  require poured.size <= plan.steps.size
  claim result.size == poured.size and every i, span in poured {
    result[i] == (span.end - span.start) - (plan.steps[i].end - plan.steps[i].start)
  }

  List.filled_by(poured.size, i => poured[i].end - poured[i].start - plan.steps[i].length())
}
