// Turns seconds and watts into places on the chart. Both run from 0 to 100, so the same numbers do
// for the drawing and, as percentages, for the labels over it.
import ../ride/ride { Ride, average }
import ../ride/span { Span }

// More points than this would be finer than a screen.
const most_points = 720

pub data Frame { shown: Span, top_watts: Int } where shown.start < shown.end and top_watts > 0

// Leaves room above the trace, and above the highest of the targets that are drawn with it.
pub fn Frame.new(ride: Ride, shown: Span, highest_target: Int) -> Frame {
  peak = bars(ride, shown, seconds_per_point(shown)).map(bar => bar.watts).max() else 0
  Frame { shown, top_watts: max(max(peak * 108, highest_target * 130) / 100, 100) }
}

pub fn Frame.x(self, second: Int) -> F64 { across(@shown, second) }

pub fn Frame.y(self, watts: Int) -> F64 {
  (100.0 - 100.0 * F64(watts) / F64(@top_watts)).round_to(2)
}

pub fn Frame.width(self, span: Span) -> F64 { (@x(span.end) - @x(span.start)).round_to(3) }

pub fn across(span: Span, second: Int) -> F64 {
  (100.0 * F64(second - span.start) / F64(span.length())).round_to(3)
}

fn seconds_per_point(shown: Span) -> Size { max(shown.length().ceil_div(most_points), 1) }

pub fn Frame.time_ticks(self) -> List<Int> {
  steps = [5, 10, 15, 30, 60, 120, 300, 600, 900, 1800, 3600, 7200]
  step = steps.first_where(it => @shown.length() <= it * 9) else 14_400
  multiples(step, @shown.start, @shown.end)
}

pub fn Frame.watt_ticks(self) -> List<Int> {
  step = [50, 100, 200, 500].first_where(it => @top_watts <= it * 6) else 1000
  multiples(step, 1, @top_watts * 96 / 100)
}

fn multiples(step: Int, from: Int, to: Int) -> List<Int> {
  first = from.ceil_div(step)
  List.filled_by(max(to / step - first + 1, 0), at => (first + at) * step)
}

// The outline of the power during `span`, as an SVG path. Each unbroken run of the recording is a
// shape of its own, so nothing is drawn across a gap.
pub fn Frame.trace(self, ride: Ride, span: Span) -> Text {
  visible = span.overlap(@shown) else return ""
  var path = ""
  for run in ride.runs(visible, reading => reading is not none) {
    points = bars(ride, run, seconds_per_point(@shown))
    path.add("M{@x(run.start)} 100V{@y(points[0].watts)}")
    for bar in points {
      middle = ((@x(bar.span.start) + @x(bar.span.end)) / 2.0).round_to(3)
      path.add("L{middle} {@y(bar.watts)}")
    }

    path.add("H{@x(run.end)}V100")
  }

  path
}

// A full-height band for each span, all in one SVG path.
pub fn Frame.bands(self, spans: [Span]) -> Text {
  spans.map(span => "M{@x(span.start)} 0H{@x(span.end)}V100H{@x(span.start)}Z").join("")
}

// A level line for each span, at its watts, all in one SVG path.
pub fn Frame.levels(self, levels: [(Span, Int)]) -> Text {
  levels.map(((span, watts)) => "M{@x(span.start)} {@y(watts)}H{@x(span.end)}").join("")
}

// The seconds that are averaged into the same point of the trace as this one.
pub fn Frame.point_with(self, second: Size) -> Span? {
  size = seconds_per_point(@shown)
  Span { start: second / size * size, end: (second / size + 1) * size }.overlap(@shown)
}

data Bar { span: Span, watts: Int }

// The average of each `size` seconds. They're counted from the start of the ride, so that the trace
// keeps its shape as it's panned.
fn bars(ride: Ride, span: Span, size: Size) -> List<Bar> {
  var found = List<Bar>()
  var start = span.start
  while start < span.end {
    piece = Span { start, end: min((start / size + 1) * size, span.end) }
    if average(ride.during(piece)) is some(watts) { found.push(Bar { span: piece, watts }) }
    start = piece.end
  }

  found
}
