// The whole ride in small, with a slider whose thumbs are the edges of the chart.
import widgets/range_slider { Range, Slider }
import ../chart/frame { Frame }
import ../session

pub view Navigator() {
  live whole = session.workout.ride.whole()
  live frame = Frame(session.workout.ride, @whole, 0)
  live trace = @frame.trace(session.workout.ride, @whole)
  var range = shown_range()
  var is_held = false

  task follow_the_chart {
    restart on session.shown

    @range = shown_range()
  }

  fn center_on(event: PointerEvent) {
    middle = (event.x / event.width * F64(@whole.end)).round().to_int_clamped(0, @whole.end)
    session.show(middle - session.shown.length() / 2, session.shown.length())
  }

  <div class="navigator">
    <div
      class="overview"
      on.pointerdown={
        @is_held = true
        center_on(event)
      }
      on.pointermove={if @is_held { center_on(event) }}
      on.pointerup={@is_held = false}
      on.pointercancel={@is_held = false}
    >
      <svg class="layer" viewBox="0 0 100 100" preserveAspectRatio="none" aria-hidden="true">
        <path class="outline" d={@trace}/>
        if session.viewport.is_zoomed() { <path class="window" d={@frame.bands([session.shown])}/> }
      </svg>
    </div>
    <Slider
      value={edit @range}
      max={@whole.end}
      low_label="First second shown"
      high_label="Last second shown"
      aria-label="Part of the ride shown"
      on.input={
        session.show(@range.low, @range.high - @range.low)
        @range = shown_range()
      }
    />
  </div>
}

fn shown_range() -> Range { Range { low: session.shown.start, high: session.shown.end } }
