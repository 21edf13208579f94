// The pouring order, as a list of stages.
import icons { Icon }
import ../rules/stages { Job, Stage }
import ../rules/wording { clock, span }
import ./swatch { Swatch }

pub view Order(stages: [Stage], current: Int?, on.choose: Stage) {
  <ol aria-label="The pouring order">
    for position, stage in stages {
      <li>
        <button
          class="plain"
          class.wait={stage.job == :wait}
          aria-current={current == position}
          on.click={on.choose(stage)}
        >
          <time>{clock(stage.start)}</time>
          <JobIcon job={stage.job}/>
          <strong>{stage.job.title()}</strong>
          <small>
            match stage.job {
              :wait => "{span(stage.start, stage.end)}"
              :flip => ""
              else => "{stage.count.with_noun("pour")}"
            }
          </small>
        </button>
      </li>
    }
  </ol>
}

view JobIcon(job: Job) {
  match job {
    :strokes(shade) | :backing(shade) => <Swatch shade={shade}/>
    :bridges | :test_bar => <Swatch shade={:pale}/>
    :wait => <Icon name={icons.hourglass}/>
    :flip => <Icon name={icons.refresh_ccw}/>
  }
}
