// The trace, with everything that answers to the pointer.
import extra/gestures
import ../chart/frame { Frame }
import ../format { clock }
import ../matching/beats { Part }
import ../ride/ride { average }
import ../ride/span { Span }
import ../session
import ./cursors { Cursors }
import ./trace { Trace }

// A press that moves no further than this many pixels is a click.
const click_slop = 4.0

// A drag moves one cursor away from the `anchor`. If it's called off, they go back to `before`.
data Drag { pointer: Int, pressed_x: F64, anchor: Size, before: Span, has_moved: Bool = false }

pub view Plot(frame: Frame) {
  var drag: Drag? = none
  var hovered: Size? = none

  fn press(event: PointerEvent) {
    if event.button != 0 or @drag is not none { return }
    @drag = Drag {
      pointer: event.id,
      pressed_x: event.x,
      anchor: anchor_for(event, frame),
      before: session.cursors,
    }
  }

  fn move(event: PointerEvent) {
    @hovered = min(second_under(event), frame.shown.end - 1)
    held = @drag else return
    if held.pointer != event.id { return }
    if held.has_moved or (event.x - held.pressed_x).abs() > click_slop {
      @drag = Drag { ..held, has_moved: true }
      session.place_cursors(held.anchor, second_under(event))
    }
  }

  fn release(event: PointerEvent) {
    held = @drag else return
    if held.pointer != event.id { return }
    @drag = none
    if not held.has_moved { select_at(second_under(event)) }
  }

  fn call_off() {
    if @drag is some(held) { session.place_cursors(held.before.start, held.before.end) }
    @drag = none
  }

  task hear_escape {
    run while @drag is not none

    await Window.wait_for_key("Escape")
    call_off()
  }

  <div
    class="plot"
    on.wheel={turn_wheel(event)}
    on.pointerdown={press(event)}
    on.pointermove={move(event)}
    on.pointerup={release(event)}
    on.pointercancel={call_off()}
    on.pointerleave={@hovered = none}
  >
    <Trace frame={frame}/>
    if session.selected?.performance() is some(done) {
      <Quarters frame={frame} parts={done.quarters}/>
    }
    <Cursors frame={frame}/>
    if @drag is none and @hovered is some(second) and frame.point_with(second) is some(span) {
      <Readout frame={frame} span={span}/>
    }
  </div>
}

fn second_under(event: PointerEvent) -> Size { session.viewport.second_at(event.x / event.width) }

// A press on a cursor takes hold of it, and a press anywhere else starts both afresh.
fn anchor_for(event: PointerEvent, frame: Frame) -> Size {
  Span { start, end } = session.cursors
  reach = if event.touch { 22.0 } else { 9.0 }
  to_start = (frame.x(start) * event.width / 100.0 - event.x).abs()
  to_end = (frame.x(end) * event.width / 100.0 - event.x).abs()
  if min(to_start, to_end) > reach { return second_under(event) }
  if to_start < to_end { end } else { start }
}

// A pinch or Ctrl with the wheel zooms, and a sideways scroll pans. The page keeps the plain wheel.
fn turn_wheel(event: PointerEvent) {
  motion = gestures.wheel(event)
  if motion.scale != 1.0 {
    session.zoom(motion.scale, event.x / event.width)
  } else if motion.dx.abs() > motion.dy.abs() {
    session.pan(-motion.dx / event.width)
  } else {
    return
  }

  event.prevent_default()
}

fn select_at(second: Size) {
  entry = session.review.entries.first_where(it => it.span()?.has(second) else false) else return
  session.select(entry.position)
}

// The average of each quarter of the chosen effort, once there's room to read them.
view Quarters(frame: Frame, parts: [Part]) {
  for at, part in parts key at {
    seen = part.span.overlap(frame.shown) else continue
    if frame.width(seen) < 6.0 { continue }
    <div
      class="quarter"
      style.left="{frame.x(seen.start)}%"
      style.width="{frame.width(seen)}%"
      style.top="{frame.y(part.watts)}%"
    >
      <span>"{part.watts} W"</span>
    </div>
  }
}

view Readout(frame: Frame, span: Span) {
  live x = frame.x(span.start) + frame.width(span) / 2.0

  <div class="readout" class.flipped={@x > 70.0} style.left="{@x}%">
    <span>
      "{clock(span.start)} · "
      match average(session.workout.ride.during(span)) {
        some(watts) if span.length() > 1 => "{watts} W over {span.length()} s"
        some(watts) => "{watts} W"
        none => "not recorded"
      }
    </span>
  </div>
}
