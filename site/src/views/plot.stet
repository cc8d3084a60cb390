// The trace, with everything that answers to the pointer.
import extra/gestures
import ../chart/frame { Frame }
import ../review/performance { Part }
import ../session
import ./trace { Trace }

pub view Plot(frame: Frame) {
  <div class="plot" role="presentation" on.wheel={turn_wheel(event)} on.click={select_at(event)}>
    <Trace frame={frame}/>
    if session.selected?.performance() is some(done) {
      <Quarters frame={frame} parts={done.quarters}/>
    }
  </div>
}

// A pinch or Ctrl with the wheel zooms, and a sideways scroll pans. The page keeps the plain wheel.
fn turn_wheel(event: PointerEvent) {
  motion = gestures.wheel(event)
  if motion.scale != 1.0 {
    session.zoom(motion.scale, event.x / event.width)
  } else if motion.dx.abs() > motion.dy.abs() {
    session.pan(-motion.dx / event.width)
  } else {
    return
  }

  event.prevent_default()
}

fn select_at(event: PointerEvent) {
  second = session.viewport.second_at(event.x / event.width)
  repeat = session.review.repeats.first_where(it => it.span()?.has(second) else false) else return
  session.select(repeat.position)
}

// The average of each quarter of the chosen effort, once there's room to read them.
view Quarters(frame: Frame, parts: [Part]) {
  for at, part in parts key at {
    seen = part.span.overlap(frame.shown) else continue
    if frame.width(seen) < 6.0 { continue }
    <div
      class="quarter"
      style.left="{frame.x(seen.start)}%"
      style.width="{frame.width(seen)}%"
      style.top="{frame.y(part.watts)}%"
    >
      <span>"{part.watts} W"</span>
    </div>
  }
}
