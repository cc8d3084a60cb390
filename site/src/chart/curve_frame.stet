// Places a best effort on the curve's chart, whose time runs on a logarithmic scale.
import ../ride/best { Best }
import ../ride/span { Span }

pub data CurveFrame { longest: Size, low_watts: Int, top_watts: Int } where low_watts < top_watts

// The scale of watts runs between round numbers, and needn't start from zero.
pub fn CurveFrame.new(bests: [Best]) -> CurveFrame {
  watts = bests.map(best => best.watts())
  CurveFrame {
    longest: max(bests.map(best => best.span.length()).max() else 0, 2),
    low_watts: (watts.min() else 0) / 100 * 100,
    top_watts: (watts.max() else 0) / 100 * 100 + 100,
  }
}

pub fn CurveFrame.x(self, seconds: Size) -> F64 {
  (100.0 * F64(seconds).ln() / F64(@longest).ln()).round_to(2)
}

pub fn CurveFrame.y(self, watts: Int) -> F64 {
  (100.0 * F64(@top_watts - watts) / F64(@top_watts - @low_watts)).round_to(2)
}

pub fn CurveFrame.line(self, bests: [Best]) -> Text {
  "M" + bests.map(best => "{@x(best.span.length())} {@y(best.watts())}").join("L")
}

pub fn CurveFrame.time_ticks(self) -> List<Size> {
  ticks: List<Size> = [1, 10, 60, 300, 1200, 7200]
  ticks.filter(seconds => seconds <= @longest)
}

pub fn CurveFrame.watt_ticks(self) -> List<Int> {
  [@low_watts, (@low_watts + @top_watts) / 2, @top_watts]
}

// The duration of the best effort that's drawn nearest to `x`.
pub fn CurveFrame.nearest(self, bests: [Best], x: F64) -> Size? {
  bests.map(best => best.span.length()).min_by(seconds => (@x(seconds) - x).abs())
}

test "each tenfold step in duration takes the same room" {
  bests = [(1, 390), (10, 300), (100, 200)].map(((end, watts)) => Best {
    span: Span { start: 0, end },
    joules: end * watts,
  })

  frame = CurveFrame(bests)
  expect frame.line(bests) == "M0 5L50 50L100 100"
  expect frame.nearest(bests, 70.0) == 10 and frame.watt_ticks() == [200, 300, 400]
}
