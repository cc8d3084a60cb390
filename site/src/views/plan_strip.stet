// The plan drawn as blocks, and the ribbons that tie each interval to its effort in the ride.
import ../chart/frame { Frame, across }
import ../plan/plan { Interval, Plan, Step }
import ../review/review { Entry }
import ../review/wording
import ../ride/span { Span }
import ../session

pub view PlanStrip() {
  live plan = session.workout.plan

  <div class="strip">
    <Profile plan={@plan}/>
    for entry in session.review.entries { <Block plan={@plan} entry={entry}/> }
  </div>
}

// The whole plan's shape. With `shows_efforts`, the steps that will be looked for stand out.
pub view Profile(plan: Plan, shows_efforts: Bool = false) {
  <svg class="layer" viewBox="0 0 100 100" preserveAspectRatio="none" aria-hidden="true">
    <path class="profile" d={outline(plan, plan.steps, 0)}/>
    if shows_efforts {
      <path
        class="efforts"
        d={plan.intervals().map(it => outline(plan, it.steps, it.due)).join("")}
      />
    }
  </svg>
}

view Block(plan: Plan, entry: Entry) {
  live edges = edges_of(plan, entry.interval)

  <svg
    class="layer tone-{entry.verdict().tone.name}"
    viewBox="0 0 100 100"
    preserveAspectRatio="none"
    aria-hidden="true"
  >
    <path
      class="block"
      class.absent={entry.performance() is none}
      d={outline(plan, entry.interval.steps, entry.interval.due)}
    />
  </svg>
  <button
    class="plain number"
    style.left="{@edges.0}%"
    style.width="{@edges.1 - @edges.0}%"
    aria-label="Interval {entry.number()}"
    aria-pressed={session.selected?.position == some(entry.position)}
    data-tip="{entry.number()}. {wording.prescription(entry.interval)}: {entry.verdict().label}"
    class.absent={entry.performance() is none}
    on.click={session.select(entry.position)}
  >
    <span>"{entry.number()}"</span>
  </button>
}

pub view Ribbons(frame: Frame) {
  <svg class="ribbons" viewBox="0 0 100 100" preserveAspectRatio="none" aria-hidden="true">
    for entry in session.review.entries {
      seen = entry.performance()?.effort.span.overlap(frame.shown) else continue
      (left, right) = edges_of(session.workout.plan, entry.interval)
      (start, end) = (frame.x(seen.start), frame.x(seen.end))
      <path
        class="tone-{entry.verdict().tone.name}"
        d="M{left} 0C{left} 55 {start} 45 {start} 100H{end}C{end} 45 {right} 55 {right} 0Z"
      />
    }
  </svg>
}

fn edges_of(plan: Plan, interval: Interval) -> (F64, F64) {
  whole = Span { start: 0, end: plan.seconds() }
  (across(whole, interval.due), across(whole, interval.due + interval.seconds()))
}

fn outline(plan: Plan, steps: [Step], start: Int) -> Text {
  frame = Frame {
    shown: Span { start: 0, end: plan.seconds() },
    top_watts: plan.steps.map(step => step.watts).max() else 1,
  }

  var path = "M{frame.x(start)} 100", now = start
  for step in steps {
    now += step.seconds
    path.add("V{frame.y(step.watts)}H{frame.x(now)}")
  }

  path + "V100Z"
}
