// A timeline as a cook would tell it: pour these, wait, pour those, wait, and flip.
import ./geometry { Point }
import ./pour { Pour }
import ./shade { Shade }
import ./timeline { Step, Timeline, lift_time }

pub type Job = strokes(Shade) | backing(Shade) | bridges | test_bar | wait | flip

// It lasts until the next one starts. Its steps are the `count` of the timeline's from `first` on.
pub data Stage { job: Job, key start: Int, end: Int, first: Int, count: Int = 0 }

pub fn Job.title(self) -> Text {
  match self {
    :strokes(shade) => "Pour the {shade.name} strokes"
    :backing(_) => "Flood the backing"
    :bridges => "Bridge the gaps"
    :test_bar => "Pour a bar"
    :wait => "Wait"
    :flip => "Flip!"
  }
}

pub fn job_of(pour: Pour) -> Job {
  match pour.source {
    :stroke(_) => :strokes(pour.shade)
    :backing => :backing(pour.shade)
    :bridge => :bridges
    :test_bar => :test_bar
  }
}

// When a step starts. After the last one comes the flip.
pub spec fn start_of(timeline: Timeline, position: Int) -> Int {
  if 0 <= position < timeline.steps.size {
    timeline.steps[position].start
  } else {
    timeline.flip_at
  }
}

// A batch has only pours of its own job and hides no wait, and a wait has no pour in it.
spec fn Stage.is_true_to(self, timeline: Timeline) -> Bool {
  (steps, next) = (timeline.steps, @first + @count)
  0 <= @first <= next <= steps.size and match @job {
    :flip => @first == steps.size and @start == timeline.flip_at
    :wait => @count == 0
      and @first > 0
      and @start == steps[@first - 1].end
      and @end == start_of(timeline, next)
    else => @count > 0
      and @start == steps[@first].start
      and steps[next - 1].end <= @end <= start_of(timeline, next)
      and (@end == steps[next - 1].end or start_of(timeline, next) - steps[next - 1].end <= 1500)
      and (every i in @first + 1..next { steps[i].start - steps[i - 1].end <= 1500 })
      and every i in @first..next { job_of(steps[i].pour) == @job }
  }
}

// Each stage takes up where the one before it left off, so no time and no pour is left out.
spec fn follow_on(stages: [Stage], timeline: Timeline) -> Bool {
  every i, stage in stages {
    stage.is_true_to(timeline)
      and if i == 0 {
        stage.first == 0 and stage.start == start_of(timeline, 0)
      } else {
        stages[i - 1].job != :flip
          and stage.start == stages[i - 1].end
          and stage.first == stages[i - 1].first + stages[i - 1].count
      }
  }
}

spec fn tell(stages: [Stage], timeline: Timeline) -> Bool {
  follow_on(stages, timeline) and stages.last()?.job == :flip
}

pub fn of(timeline: Timeline) -> List<Stage> {
  claim tell(result, timeline)

  var stages = List<Stage>()
  for i, step in timeline.steps {
    invariant follow_on(stages, timeline) and stages.is_empty() == (i == 0)
    invariant if stages.last() is some(last) {
      last.job != :flip and last.first + last.count == i and last.end == start_of(timeline, i)
    }

    next_start = timeline.steps.get(i + 1)?.start else timeline.flip_at
    is_followed = next_start - step.end <= lift_time
    end = if is_followed { next_start } else { step.end }
    if stages.last()?.job != job_of(step.pour) {
      stages.push(Stage { job: job_of(step.pour), start: step.start, end, first: i })
    }

    edit current = stages[stages.size - 1]
    (current.end, current.count) = (end, current.count + 1)
    if not is_followed {
      stages.push(Stage { job: :wait, start: end, end: next_start, first: i + 1 })
    }
  }

  stages + [
    Stage {
      job: :flip,
      start: timeline.flip_at,
      end: timeline.flip_at,
      first: timeline.steps.size,
    },
  ]
}

// The position of the stage that's under way. It's none before the start.
pub fn position_at(stages: [Stage], time: Int) -> Int? {
  Int(try stages.find_last_where(stage => stage.start <= time))
}

// The position of the step that's being poured, or is next. It's the number of steps after the
// last.
pub fn step_at(timeline: Timeline, time: Int) -> Int {
  claim every i, step in timeline.steps { (i < result) == (step.end <= time) }

  timeline.steps.count(step => step.end <= time)
}

// How many of a step's dabs have landed.
pub fn dabs_landed(step: Step, time: Int) -> Int {
  size = step.pour.path.points.size
  if time < step.start {
    0
  } else {
    min(size, 1 + size * (time - step.start) / (step.end - step.start))
  }
}

// Where the nozzle is, or is waiting to start.
pub fn nozzle(step: Step, time: Int) -> Point {
  claim if time >= step.start { result == step.pour.path.points[dabs_landed(step, time) - 1] }
  claim if time <= step.start { result == step.pour.path.points.first() }
  claim if time >= step.end { result == step.pour.path.points.last() }

  step.pour.path.points[max(dabs_landed(step, time) - 1, 0)]
}

pub proof fn the_nozzle_never_turns_back(step: Step, earlier: Int, later: Int) {
  require earlier <= later
  claim if dabs_landed(step, earlier) returns before and dabs_landed(step, later) returns after {
    before <= after
  }
}
