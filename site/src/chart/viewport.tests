fn Viewport.edges(self) -> (Size, Size) { (@shown.start, @shown.end) }

test "zooming keeps the point under the pointer, and stops at 20 seconds and at the whole ride" {
  var viewport = Viewport(1000)
  viewport.zoom(2.0, 0.8)
  expect viewport.edges() == (400, 900)
  viewport.zoom(1000.0, 0.5)
  expect viewport.edges() == (640, 660) and not viewport.can_zoom_in()
  viewport.zoom(0.999, 0.0)
  expect viewport.edges() == (640, 661)
  viewport.zoom(0.0, 0.5)
  expect viewport.edges() == (0, 1000) and not viewport.is_zoomed()
}

test "panning stops at the ends, and keeps the scale" {
  var viewport = Viewport(1000)
  viewport.show(100, 200)
  viewport.pan(0.25)
  expect viewport.edges() == (150, 350)
  viewport.pan(-3.0)
  expect viewport.edges() == (0, 200)
}

test "cursors can cross, but can't meet or leave the ride" {
  var viewport = Viewport(5)
  viewport.place_cursors(9, 2)
  expect viewport.cursors == Span { start: 2, end: 5 }
  viewport.place_cursors(5, 5)
  expect viewport.cursors == Span { start: 4, end: 5 }
}

test "no numbers from a pointer make it panic" (length: RideLength, scale: F64, share: F64) {
  var viewport = Viewport(length)
  viewport.zoom(scale, share)
  viewport.pan(share)
  expect viewport.second_at(share) <= length
}
