// The best power for each duration between the cursors, over the same curve for the whole ride.
import ../chart/curve_frame { CurveFrame }
import ../format { duration }
import ../ride/best { Best }
import ../ride/curve { curve }
import ../session

pub view CurveChart(bests: [Best]) {
  live whole = curve(session.workout.ride, session.workout.ride.whole())
  live frame = CurveFrame(@whole + bests)

  fn under(event: PointerEvent) -> Size? { @frame.nearest(bests, 100.0 * event.x / event.width) }

  <div
    class="curve"
    on.pointermove={session.point_at_duration(under(event))}
    on.pointerup={session.pick_duration(under(event))}
    on.pointerleave={session.point_at_duration(none)}
  >
    <svg
      class="layer"
      viewBox="0 0 100 100"
      preserveAspectRatio="none"
      role="img"
      aria-label="Best power by duration"
    >
      for watts in @frame.watt_ticks() {
        <line class="grid" x1="0" x2="100" y1={@frame.y(watts)} y2={@frame.y(watts)}/>
      }
      <path class="whole" d={@frame.line(@whole)}/>
      if not bests.is_empty() {
        <path class="area" d="{@frame.line(bests)}V100H0Z"/>
        <path class="between" d={@frame.line(bests)}/>
      }
    </svg>
    for watts in @frame.watt_ticks() {
      <span class="watts" style.top="{@frame.y(watts)}%">"{watts}"</span>
    }
    for seconds in @frame.time_ticks() {
      <span class="time" style.left="{@frame.x(seconds)}%">{duration(seconds)}</span>
    }
    if session.best is some(best) {
      <i
        class="dot"
        style.left="{@frame.x(best.span.length())}%"
        style.top="{@frame.y(best.watts())}%"
      ></i>
    }
  </div>
  <p class="note key">
    <span class="between">"Between the cursors"</span><span class="whole">"Whole ride"</span>
  </p>
}
