// The part of the ride that's on the chart, and the part that's between the cursors.
import ../ride/ride { max_seconds }
import ../ride/span { Span }

// Zooming in stops at this many seconds.
const closest = 20

pub type RideLength = Int where 1 <= it <= max_seconds

pub type Viewport { length: RideLength, pub readonly shown: Span, pub readonly cursors: Span }
  // Neither can be empty, or leave the ride.
  claim @shown.start < @shown.end <= @length
  claim @cursors.start < @cursors.end <= @length

pub fn Viewport.new(length: RideLength) -> Viewport {
  whole = Span { start: 0, end: length }
  Viewport { length, shown: whole, cursors: whole }
}

pub fn Viewport.is_zoomed(self) -> Bool { @shown.length() < @length }

pub fn Viewport.can_zoom_in(self) -> Bool { @shown.length() > closest }

// Shows `seconds` of the ride from `start`, or as near to that as it can.
pub fn Viewport.show(edit self, start: Int, seconds: Int) {
  claim @cursors == old @cursors

  size = min(max(seconds, closest), @length)
  first = start.clamp(0, @length - size)
  @shown = Span { start: first, end: first + size }
}

// Shows a span with a little of the ride on each side.
pub fn Viewport.show_around(edit self, span: Span) {
  claim if span.end <= @length { @shown.start <= span.start and span.end <= @shown.end }

  margin = max(span.length() / 6, closest / 2)
  @show(span.start - margin, span.length() + 2 * margin)
}

// Magnifies by `scale`, and keeps still the point that's `share` of the way across.
pub fn Viewport.zoom(edit self, scale: F64, share: F64) {
  wanted = F64(@shown.length()) / scale

  // Rounding away from the present size lets the smallest turn of a wheel do something.
  rounded = if scale > 1.0 { wanted.floor() } else { wanted.ceil() }
  size = min(rounded.to_int_clamped(closest, max_seconds), @length)
  @show(
    @second_at(share) - (share * F64(size)).round().to_int_clamped(-max_seconds, max_seconds),
    size,
  )
}

// Moves along the ride by a share of what's shown.
pub fn Viewport.pan(edit self, share: F64) {
  seconds = (share.abs() * F64(@shown.length())).ceil().to_int_clamped(0, max_seconds)
  @show(@shown.start + if share < 0.0 { -seconds } else { seconds }, @shown.length())
}

// The nearest whole second to a point that's `share` of the way across the chart.
pub fn Viewport.second_at(self, share: F64) -> Size {
  @shown.start + (share * F64(@shown.length())).round().to_int_clamped(0, @shown.length())
}

// The two may be given in either order. They're kept at least a second apart.
pub fn Viewport.place_cursors(edit self, one: Int, other: Int) {
  claim if 0 <= one < other <= @length { @cursors.start == one and @cursors.end == other }
  claim @shown == old @shown

  start = min(one, other).clamp(0, @length - 1)
  @cursors = Span { start, end: max(one, other).clamp(start + 1, @length) }
}
