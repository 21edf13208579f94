// A timeline as a cook would tell it: pour these, wait, pour those, wait, and flip.
import ./geometry { Point }
import ./pour { Pour }
import ./shade { Shade }
import ./timeline { Step, Timeline, lift_time }

pub type Job = strokes(Shade) | backing | bridges | test_bar | wait | flip

// It lasts until the next one starts. Its steps are the `count` of the timeline's from `first` on.
pub data Stage { job: Job, key start: Int, end: Int, first: Int, count: Int = 0 }

pub fn Job.title(self) -> Text {
  match self {
    :strokes(shade) => "Pour the {shade.name} strokes"
    :backing => "Flood the backing"
    :bridges => "Bridge the gaps"
    :test_bar => "Pour a bar"
    :wait => "Wait"
    :flip => "Flip!"
  }
}

fn job_of(pour: Pour) -> Job {
  match pour.source {
    :stroke(_) => :strokes(pour.shade)
    :backing => :backing
    :bridge => :bridges
    :test_bar => :test_bar
  }
}

pub fn of(timeline: Timeline) -> List<Stage> {
  var stages = List<Stage>()
  for i, step in timeline.steps {
    next_start = timeline.steps.get(i + 1)?.start else timeline.flip_at
    is_followed = next_start - step.end <= lift_time
    end = if is_followed { next_start } else { step.end }
    if stages.last()?.job != job_of(step.pour) {
      stages.push(Stage { job: job_of(step.pour), start: step.start, end, first: i })
    }

    edit current = stages[stages.size - 1]
    (current.end, current.count) = (end, current.count + 1)
    if not is_followed {
      stages.push(Stage { job: :wait, start: end, end: next_start, first: i + 1 })
    }
  }

  stages + [
    Stage {
      job: :flip,
      start: timeline.flip_at,
      end: timeline.flip_at,
      first: timeline.steps.size,
    },
  ]
}

// The position of the stage that's under way. It's none before the start.
pub fn position_at(stages: [Stage], time: Int) -> Int? {
  Int(try stages.find_last_where(stage => stage.start <= time))
}

// The position of the step that's being poured, or is next. It's the number of steps after the
// last.
pub fn step_at(timeline: Timeline, time: Int) -> Int {
  timeline.steps.count(step => step.end <= time)
}

// How many of a step's dabs have landed.
pub fn dabs_landed(step: Step, time: Int) -> Int {
  size = step.pour.path.points.size
  if time < step.start {
    0
  } else {
    min(size, 1 + size * (time - step.start) / (step.end - step.start))
  }
}

// Where the nozzle is, or is waiting to start.
pub fn nozzle(step: Step, time: Int) -> Point {
  step.pour.path.points[max(dabs_landed(step, time) - 1, 0)]
}
