// Fits a ride's efforts to a plan's intervals.
import ../plan/plan { Ftp, Interval, Step }
import ../review/performance
import ../ride/ride { Ride, max_seconds }
import ../ride/span { Span }
import ./align { is_chain, is_in_plan_order }
import ./climbs
import ./efforts { Effort, efforts_for, is_idle }
import ./pairing { Pairing, Slot }

// Anything shorter is just coasting, which is part of a rest and doesn't hold it up.
const shortest_stop = 30

// Each interval has one place here, so it has at most one effort.
pub type Matching { pub readonly efforts: List<Effort?> }
  // The efforts are in the plan's order, and no second of the ride counts toward two of them.
  claim every later in 0..@efforts.size {
    every earlier in 0..later {
      if @efforts[earlier] is some(first) and @efforts[later] is some(second) {
        first.span.end <= second.span.start
      }
    }
  }

// `struck_out` has the positions of any intervals that the coach knows were skipped.
pub fn Matching.new(
  ride: Ride,
  intervals: [Interval],
  ftp: Ftp,
  struck_out: [Size] = [],
) -> Matching {
  claim result.efforts.size == intervals.size
  claim every position in struck_out { result.efforts.get(position) is not some(some(_)) }

  warm_up = intervals.first()?.due else 0
  choice = climbs.choose(candidates_for(ride, intervals, ftp, struck_out), warm_up)
  matching_of(choice.chain, choice.candidates, intervals.size)
}

fn matching_of(chain: [Size], candidates: [Pairing], count: Size) -> Matching {
  proved require is_chain(candidates, chain)

  // Every effort in the chain goes to its own interval.
  claim every pick in chain {
    position = candidates[pick].slot.position
    if position < count { result.efforts[position] == some(candidates[pick].effort) }
  }

  proof every_link_comes_before_the_later(candidates, chain)
  Matching { efforts: List.filled_by(count, position => effort_at(position, candidates, chain)) }
}

fn effort_at(position: Size, candidates: [Pairing], chain: [Size]) -> Effort? {
  pick = try chain.first_where(pick => candidates[pick].slot.position == position)
  candidates[pick].effort
}

fn candidates_for(
  ride: Ride,
  intervals: [Interval],
  ftp: Ftp,
  struck_out: [Size],
) -> List<Pairing> {
  claim is_in_plan_order(result)
  claim every it in result { not struck_out.has(it.slot.position) }

  stops = ride.runs(ride.whole(), is_idle).filter(run => run.length() >= shortest_stop)

  // Repeats are alike, so the ride is searched once for each kind of interval.
  var found = Map<List<Step>, List<(Effort, Bool)>>()
  var candidates = List<Pairing>()
  for position, interval in intervals {
    invariant every it in candidates { it.slot.position < position }

    if struck_out.has(position) { continue }
    if not found.has(interval.steps) {
      found[interval.steps] = efforts_for(ride, interval, ftp, shortest_rest(interval, intervals))
        .map(effort => (effort, performance.is_weak(ride, interval, effort)))
    }

    slot = slot_at(position, intervals)
    for (effort, is_weak) in found[interval.steps] {
      stopped_before = stopped_by(effort.span.start, stops)
      stopped_through = stopped_by(effort.span.end, stops)
      candidates.push(Pairing { slot, effort, is_weak, stopped_before, stopped_through })
    }
  }

  candidates
}

// The least that the plan has before or after an interval like this one, apart from the warm-up.
fn shortest_rest(like: Interval, intervals: [Interval]) -> Size {
  var shortest: Size = max_seconds
  for at in 1..intervals.size {
    if intervals[at - 1].steps == like.steps or intervals[at].steps == like.steps {
      shortest = min(shortest, intervals[at].rest_before)
    }
  }

  shortest
}

fn slot_at(position: Size, intervals: [Interval]) -> Slot {
  Interval { due, rest_before, .. } = intervals[position]
  Slot {
    position,
    due,
    seconds: intervals[position].seconds(),
    rest_before,
    starts_a_set: position > 0 and rest_before > intervals[position - 1].rest_before,
    is_a_repeat: position > 0 and intervals[position].steps == intervals[position - 1].steps,
    has_warm_up: intervals[0].due > 0,
  }
}

fn stopped_by(second: Size, stops: [Span]) -> Size {
  stops.sum(stop => if stop.end <= second { stop.length() } else { 0 })
}

proof fn every_link_comes_before_the_later(candidates: [Pairing], chain: [Size]) {
  require is_chain(candidates, chain)
  claim every later in 0..chain.size {
    every earlier in 0..later {
      candidates[chain[earlier]].comes_before(candidates[chain[later]])
    }
  }

  decreases chain.size

  if chain.size > 1 {
    every_link_comes_before_the_later(candidates, chain[..chain.size - 1])
  }
}
