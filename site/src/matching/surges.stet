// Keeps a long effort from being shared out among shorter intervals. Each match earns marks, so a
// few surges can outscore the effort that they're part of.
import ./pairing { Pairing }
import ./repeats { holds_a_repeat }

pub fn is_surge_in(long: Pairing, it: Pairing) -> Bool {
  not it.is_by_hand and it.slot.seconds < long.slot.seconds and it.overlaps(long)
}

// `long` is as planned, holds no repeat, and isn't matched whole. A part of it has gone to a
// shorter interval whose time is further off, while a longer one goes without.
pub spec fn is_shared_out(long: Pairing, matched: [Pairing], candidates: [Pairing]) -> Bool {
  long.measure.is_as_planned()
    and not long.leans_on_a_rest
    and not holds_a_repeat(long, matched)
    and (every it in matched {
      falls_short(it) or it.slot.seconds < long.slot.seconds or not it.overlaps(long)
    })
    and any part in matched {
      is_surge_in(long, part)
        and is_more_punctual(long, part, matched)
        and any other in candidates {
          other.slot.seconds > part.slot.seconds and goes_without(other, matched)
        }
    }
}

pub fn shared_out(matched: [Pairing], candidates: [Pairing]) -> Pairing? {
  claim if result is some(long) {
    candidates.has(long) and is_shared_out(long, matched, candidates)
  } else {
    every long in candidates { not is_shared_out(long, matched, candidates) }
  }

  longest = try candidates.filter(it => goes_without(it, matched)).map(it => it.slot.seconds).max()
  shorter = matched.filter(it => it.slot.seconds < longest)
  shared = candidates.filter(long => {
    long.measure.is_as_planned()
      and not long.leans_on_a_rest
      and shorter.any(part => is_surge_in(long, part) and is_more_punctual(long, part, matched))
      and matched.all(it => {
        falls_short(it) or it.slot.seconds < long.slot.seconds or not it.overlaps(long)
      })
      and not holds_a_repeat(long, matched)
  })

  // The earliest is settled first, since later efforts are timed from what's matched in it.
  earliest = try shared.min_by(it => it.effort.span.start)

  // But a shorter one inside it goes first, since a block can't be seen to be one of its repeats
  // until that block is matched.
  shared.min_by(it => {
    span = it.effort.span
    is_inside = earliest.effort.span.has((span.start + span.end) / 2)
    (not is_inside, it.slot.seconds, span.length())
  })
}

// It's cut short, or is only spared that by a rest that wasn't recorded.
fn falls_short(it: Pairing) -> Bool { it.measure.is_cut_short() or it.leans_on_a_rest }

// Its interval has no effort, or only one that falls short.
fn goes_without(candidate: Pairing, matched: [Pairing]) -> Bool {
  matched.all(it => it.slot.position != candidate.slot.position or falls_short(it))
}

// Both are timed by the plan's timetable, and then from the effort before. Neither will do alone,
// since she may be running late, and that effort may have been moved to suit the surges.
fn is_more_punctual(long: Pairing, part: Pairing, matched: [Pairing]) -> Bool {
  lag = matched.last_where(it => it.effort.span.end <= long.effort.span.start)?.lag() else 0
  long.lag().abs() < part.lag().abs() or (long.lag() - lag).abs() < (part.lag() - lag).abs()
}

// A rider who starts a long interval at the second it's due, and rides it as planned, isn't told
// that she skipped it for shorter ones that were due at some other time, unless it holds a repeat.
pub proof fn a_punctual_effort_is_kept(
  long: Pairing,
  part: Pairing,
  matched: [Pairing],
  candidates: [Pairing],
) {
  require candidates.has(long) and not is_shared_out(long, matched, candidates)
  require long.measure.is_as_planned() and long.effort.span.start == long.slot.due
  require not long.leans_on_a_rest and not holds_a_repeat(long, matched)
  require matched.has(part) and not part.is_by_hand and part.effort.span.start != part.slot.due
  require long.effort.span.start
    <= part.effort.span.start
    < part.effort.span.end
    <= long.effort.span.end
  require every it in matched {
    it.slot.seconds < long.slot.seconds
      or it.effort.span.end <= long.effort.span.start
      or long.effort.span.end <= it.effort.span.start
  }

  claim any it in matched { it.slot.position == long.slot.position }
}
