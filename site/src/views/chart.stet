// The plan above the ride.
import ../chart/frame { Frame }
import ../session
import ./plan_strip { PlanStrip, Ribbons }
import ./trace { TimeAxis, Trace }

pub view Chart() {
  live frame = Frame(
    session.workout.ride,
    session.workout.ride.whole(),
    session.review.highest_target(session.workout.ride.whole()),
  )

  <section class="panel chart" aria-label="Chart">
    <div class="lanes">
      <span class="lane-name">"Plan"</span>
      <div><PlanStrip/><Ribbons frame={@frame}/></div>
      <span class="lane-name">"Watts"</span>
      <div><div class="plot"><Trace frame={@frame}/></div><TimeAxis frame={@frame}/></div>
    </div>
  </section>
}
