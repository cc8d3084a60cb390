// Finds where a jagged trace stays above a level, without smoothing it, so that the edges are
// exact.
import ../ride/ride { Ride }
import ../ride/span { Span }

// A burst goes on across a dropout of up to this many seconds.
const longest_dropout = 8
const shortest_burst = 3

// Each second above `level` earns credit, and each one below spends it. A burst ends at the moment
// when it had the most, once it has spent it all, or as much as `patience` seconds of coasting
// would.
pub fn bursts(ride: Ride, level: Int, patience: Int) -> List<Span> {
  bursts_within(ride, ride.whole(), level, level * patience)
}

// The same for a part of the ride, with the most that a burst may spend given in joules.
pub fn bursts_within(ride: Ride, part: Span, level: Int, most_to_spend: Int) -> List<Span> {
  claim every it in result { part.start <= it.start and it.end <= part.end }

  var found = List<Span>()
  var burst = Span { start: part.start, end: part.start }
  var credit = 0, most = 0, missing = 0
  for second in part.start..part.end {
    if ride.readings[second] is some(watts) {
      // The limit keeps one spike from paying for a long stretch of easy riding.
      credit += min(watts - level, level / 3)
      missing = 0
    } else {
      missing += 1
    }

    if credit > most {
      most = credit
      burst.end = second + 1
    } else if credit <= 0 or most - credit > most_to_spend or missing > longest_dropout {
      if burst.length() >= shortest_burst { found.push(burst) }
      burst = Span { start: second + 1, end: second + 1 }
      (credit, most) = (0, 0)
    }
  }

  if burst.length() >= shortest_burst { found.push(burst) }
  found
}
