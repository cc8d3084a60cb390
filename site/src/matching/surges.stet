// Keeps a long effort from being shared out among shorter intervals. Each match earns marks, so a
// few surges can outscore the effort that they're part of.
import ./pairing { Pairing }

pub fn is_surge_in(long: Pairing, it: Pairing) -> Bool {
  not it.is_by_hand and it.slot.seconds < long.slot.seconds and overlap(it, long)
}

fn overlap(one: Pairing, other: Pairing) -> Bool {
  one.effort.span.start < other.effort.span.end and other.effort.span.start < one.effort.span.end
}

// `long` is as planned, and isn't matched whole. A part of it has gone to a shorter interval whose
// time is further off, while a longer one goes without.
pub spec fn is_shared_out(long: Pairing, matched: [Pairing], candidates: [Pairing]) -> Bool {
  long.is_as_planned
    and (every it in matched {
      it.is_cut_short or it.slot.seconds < long.slot.seconds or not overlap(it, long)
    })
    and any part in matched {
      is_surge_in(long, part)
        and is_more_punctual(long, part, matched)
        and any other in candidates {
          other.slot.seconds > part.slot.seconds and goes_without(other, matched)
        }
    }
}

pub fn shared_out(matched: [Pairing], candidates: [Pairing]) -> Pairing? {
  claim if result is some(long) {
    candidates.has(long) and is_shared_out(long, matched, candidates)
  } else {
    every long in candidates { not is_shared_out(long, matched, candidates) }
  }

  longest = try candidates.filter(it => goes_without(it, matched)).map(it => it.slot.seconds).max()
  shorter = matched.filter(it => it.slot.seconds < longest)
  shared = candidates.filter(long => {
    long.is_as_planned
      and shorter.any(part => is_surge_in(long, part) and is_more_punctual(long, part, matched))
      and matched.all(it => {
        it.is_cut_short or it.slot.seconds < long.slot.seconds or not overlap(it, long)
      })
  })

  // The earliest is settled first, since later efforts are timed from what's matched in it.
  shared.min_by(it => it.effort.span.start)
}

// Its interval has no effort, or only one that's cut short.
fn goes_without(candidate: Pairing, matched: [Pairing]) -> Bool {
  matched.all(it => it.slot.position != candidate.slot.position or it.is_cut_short)
}

// Both are timed by the plan's timetable, and then from the effort before. Neither will do alone,
// since she may be running late, and that effort may have been moved to suit the surges.
fn is_more_punctual(long: Pairing, part: Pairing, matched: [Pairing]) -> Bool {
  lag = matched.last_where(it => it.effort.span.end <= long.effort.span.start)?.lag() else 0
  long.lag().abs() < part.lag().abs() or (long.lag() - lag).abs() < (part.lag() - lag).abs()
}

// A rider who starts a long interval at the second it's due, and rides it as planned, isn't told
// that she skipped it for shorter ones that were due at some other time.
pub proof fn a_punctual_effort_is_kept(
  long: Pairing,
  part: Pairing,
  matched: [Pairing],
  candidates: [Pairing],
) {
  require candidates.has(long) and not is_shared_out(long, matched, candidates)
  require long.is_as_planned and long.effort.span.start == long.slot.due
  require matched.has(part) and not part.is_by_hand and part.effort.span.start != part.slot.due
  require long.effort.span.start
    <= part.effort.span.start
    < part.effort.span.end
    <= long.effort.span.end
  require every it in matched {
    it.slot.seconds < long.slot.seconds
      or it.effort.span.end <= long.effort.span.start
      or long.effort.span.end <= it.effort.span.start
  }

  claim any it in matched { it.slot.position == long.slot.position }
}
