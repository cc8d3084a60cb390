// The ride's power, with each matched effort in the color of its verdict.
import icons { Icon }
import ../chart/frame { Frame }
import ../format { clock }
import ../review/review { Entry }
import ../ride/span { Span }
import ../session

pub view Trace(frame: Frame) {
  live gaps = session.workout.ride.gaps(frame.shown)

  <svg
    class="layer"
    viewBox="0 0 100 100"
    preserveAspectRatio="none"
    role="img"
    aria-label="Power from {clock(frame.shown.start)} to {clock(frame.shown.end)}"
  >
    for watts in frame.watt_ticks() {
      <line class="grid" x1="0" x2="100" y1={frame.y(watts)} y2={frame.y(watts)}/>
    }
    <path class="gaps" d={frame.bands(@gaps)}/>
    <path class="power" d={frame.trace(session.workout.ride, frame.shown)}/>
    for extra in session.review.extras key extra.start {
      <path class="power extra" d={frame.trace(session.workout.ride, extra)}/>
    }
    for entry in session.review.entries {
      if entry.span()?.overlap(frame.shown) is not none {
        <Attempt frame={frame} entry={entry}/>
      }
    }
  </svg>
  for watts in frame.watt_ticks() {
    <span class="watt-tick" style.top="{frame.y(watts)}%">"{watts}"</span>
  }
  for gap in @gaps.filter(gap => frame.width(gap) > 0.5) key gap.start {
    <div
      class="hatching"
      style.left="{frame.x(gap.start)}%"
      style.width="{frame.width(gap)}%"
    ></div>
    if frame.width(gap) > 3.0 { <Caption frame={frame} span={gap} text="No data"/> }
  }
  for extra in session.review.extras key extra.start {
    if extra.overlap(frame.shown) is some(seen) {
      <Caption frame={frame} span={seen} text="Extra"/>
    }
  }
  for entry in session.review.entries {
    if entry.is_by_hand and entry.span()?.overlap(frame.shown) is some(seen) {
      <div
        class="by-hand"
        role="img"
        aria-label="Interval {entry.number()} is matched by hand"
        style.left="{frame.x(seen.start)}%"
        style.width="{frame.width(seen)}%"
      >
        <Icon name={icons.hand}/>
      </div>
    }
  }
}

view Attempt(frame: Frame, entry: Entry) {
  <g class="attempt tone-{entry.verdict().tone.name}">
    match entry.outcome {
      :ridden(done) => {
        <path class="band" d={frame.bands([done.effort.span])}/>
        <path class="power" d={frame.trace(session.workout.ride, done.effort.span)}/>
        <path class="target" d={frame.levels(done.steps.map(step => (step.span, step.target)))}/>
      }
      :absent(_, due) => {
        span = due else return
        top = frame.y(entry.interval.watts())
        <rect
          class="absent"
          x={frame.x(span.start)}
          y={top}
          width={frame.width(span)}
          height={100.0 - top}
        />
      }
    }
  </g>
}

view Caption(frame: Frame, span: Span, text: Str) {
  <span class="caption" style.left="{frame.x(span.start) + frame.width(span) / 2.0}%">{text}</span>
}

pub view TimeAxis(frame: Frame) {
  <div class="time-axis" aria-hidden="true">
    for second in frame.time_ticks() {
      <span style.left="{frame.x(second)}%">{clock(second)}</span>
    }
  </div>
}
