// A stretch of a ride, in seconds from its first. It has `start` and leaves out `end`.
pub data Span { start: Size, end: Size } where start <= end

pub fn Span.length(self) -> Size { @end - @start }

pub fn Span.has(self, second: Int) -> Bool { @start <= second < @end }

// The seconds that are in both spans, or none if they share none.
pub fn Span.overlap(self, other: Span) -> Span? {
  claim every second: Int {
    (result is some(shared) and shared.has(second)) == (@has(second) and other.has(second))
  }

  start = max(@start, other.start)
  end = min(@end, other.end)
  if start < end { Span { start, end } } else { none }
}

// What's left before `other` and after it.
pub fn Span.without(self, other: Span) -> List<Span> {
  claim every it in result {
    @start <= it.start and it.end <= @end and it.overlap(other) is none
  }

  shared = @overlap(other) else return [self]
  [Span { start: @start, end: shared.start }, Span { start: shared.end, end: @end }]
}

expect Span { start: 2, end: 6 }.overlap(Span { start: 4, end: 9 }) == Span { start: 4, end: 6 }
expect Span { start: 2, end: 4 }.overlap(Span { start: 4, end: 9 }) is none
