// The two cursors, and the best effort that's been picked out between them.
import ../chart/frame { Frame }
import ../format { clock, duration }
import ../session

pub view Cursors(frame: Frame) {
  live start = session.cursors.start
  live end = session.cursors.end

  <div class="outside" style.left="0" style.width="{frame.x(@start).clamp(0.0, 100.0)}%"></div>
  <div
    class="outside"
    style.right="0"
    style.width="{100.0 - frame.x(@end).clamp(0.0, 100.0)}%"
  ></div>
  if session.best is some(best) and best.span.overlap(frame.shown) is some(seen) {
    <div
      class="picked"
      style.left="{frame.x(seen.start)}%"
      style.width="{frame.width(seen)}%"
      style.top="{frame.y(best.watts()).clamp(0.0, 100.0)}%"
    >
      <span>"Best {duration(best.span.length())}: {best.watts()} W"</span>
    </div>
  }
  <Cursor
    frame={frame}
    label="First cursor"
    second={@start}
    on.move={session.place_cursors(min(value, @end - 1), @end)}
  />
  <Cursor
    frame={frame}
    label="Second cursor"
    second={@end}
    on.move={session.place_cursors(@start, max(value, @start + 1))}
  />
}

// The plot does the dragging, since it knows its own width. This takes the keys.
view Cursor(frame: Frame, label: Str, second: Size, on.move: Int) {
  if frame.shown.start <= second <= frame.shown.end {
    <div
      class="cursor"
      role="slider"
      tabindex="0"
      aria-label={label}
      aria-valuemin={frame.shown.start}
      aria-valuemax={frame.shown.end}
      aria-valuenow={second}
      aria-valuetext={clock(second)}
      style.left="{frame.x(second)}%"
      on.keydown={
        step = if event.shift { 30 } else { 1 }
        match event.key {
          "ArrowLeft" => on.move(max(second - step, frame.shown.start))
          "ArrowRight" => on.move(min(second + step, frame.shown.end))
          else => return
        }
        event.prevent_default()
        event.stop_propagation()
      }
    ></div>
  }
}
