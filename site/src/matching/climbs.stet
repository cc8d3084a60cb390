// Keeps a climb in the warm-up, or on the way home, from taking a skipped interval's place. The
// trace can't always tell a climb from a poor attempt, so there's a simple rule for each end.
import ./pairing { Pairing, extra_rest }

// A rider who starts no more than this many seconds early has still done her warm-up.
const early_start = 30
const most_lateness = 15 * 60

// The page has matched a weak stretch inside the warm-up, though the first effort that isn't weak
// comes after it. That can be the first that's matched, or the first that's found.
pub spec fn has_early_climb(matched: [Pairing], found: [Pairing], warm_up: Size) -> Bool {
  (starts_after_warm_up(matched, warm_up) or starts_after_warm_up(found, warm_up))
    and any it in matched {
      it.measure.is_weak() and not it.is_by_hand and it.effort.span.end <= warm_up
    }
}

pub spec fn starts_after_warm_up(efforts: [Pairing], warm_up: Size) -> Bool {
  starts = efforts.filter(it => not it.measure.is_weak()).map(it => it.effort.span.start)
  starts.min() is some(first) and first + 30 >= warm_up
}

pub fn matches_early_climb(matched: [Pairing], found: [Pairing], warm_up: Size) -> Bool {
  claim result == has_early_climb(matched, found, warm_up)

  matched.any(it => is_weak_in_warm_up(it, warm_up))
    and (waits_for(warm_up, matched) or waits_for(warm_up, found))
}

pub fn is_weak_in_warm_up(it: Pairing, warm_up: Size) -> Bool {
  it.measure.is_weak() and not it.is_by_hand and it.effort.span.end <= warm_up
}

// Whether the first of these efforts that isn't weak leaves time for the whole warm-up.
fn waits_for(warm_up: Size, efforts: [Pairing]) -> Bool {
  claim result == starts_after_warm_up(efforts, warm_up)

  efforts.any(it => not it.measure.is_weak())
    and efforts.all(it => it.measure.is_weak() or it.effort.span.start >= warm_up - early_start)
}

// The last effort is a weak one of the page's own that's over 15 minutes late.
pub spec fn has_late_climb(matched: [Pairing]) -> Bool {
  matched is [.., before, last]
    and last.measure.is_weak()
    and not last.is_by_hand
    and is_late(before, last)
}

pub spec fn is_late(before: Pairing, next: Pairing) -> Bool {
  planned_between = next.slot.due - (before.slot.due + before.slot.seconds)
  next.effort.span.start > before.effort.span.end + planned_between + 900
}

// The last effort but one, if the last is a climb on the way home.
pub fn before_late_climb(matched: [Pairing]) -> Pairing? {
  [.., previous, last] = matched else return none
  if is_weak_and_late(previous, last) { previous } else { none }
}

pub fn is_weak_and_late(previous: Pairing, next: Pairing) -> Bool {
  next.measure.is_weak()
    and not next.is_by_hand
    and next.effort.span.start >= previous.effort.span.end
    and extra_rest(previous, next) > most_lateness
}
