// Keeps a climb in the warm-up, or on the way home, from taking a skipped interval's place. The
// trace can't always tell a climb from a poor attempt, so there's a simple rule for each end.
import ./align { best_chain, is_best_chain, is_in_plan_order }
import ./pairing { Pairing, extra_rest }

// A rider who starts no more than this many seconds early has still done her warm-up.
const early_start = 30
const most_lateness = 15 * 60

// The candidates that weren't taken for climbs, and the best chain among them.
pub type Choice { pub readonly candidates: List<Pairing>, pub readonly chain: List<Size> }
  claim is_best_chain(@candidates, @chain)

pub fn Choice.matched(self) -> List<Pairing> { @chain.map(pick => @candidates[pick]) }

// A climb may have pushed the other efforts out of place, so the choice is made again without it.
pub fn choose(found: [Pairing], warm_up: Size) -> Choice {
  proved require is_in_plan_order(found)
  claim terminates

  // Only a weak stretch is ever left out.
  claim every it in result.candidates { found.has(it) }
  claim every it in found { it.is_weak or result.candidates.has(it) }

  // The first effort that isn't weak can be the first that's matched, or the first that's found.
  claim if starts_after_warm_up(result.matched(), warm_up) or starts_after_warm_up(found, warm_up) {
    every it in result.matched() { not it.is_weak or it.effort.span.end > warm_up }
  }

  // The last effort is never a weak one that's over 15 minutes late.
  claim if result.matched() is [.., before, last] and last.is_weak {
    planned_between = last.slot.due - (before.slot.due + before.slot.seconds)
    last.effort.span.start <= before.effort.span.end + planned_between + 900
  }

  var candidates: List<Pairing> = found
  loop {
    invariant is_in_plan_order(candidates) and every it in candidates { found.has(it) }
    decreases candidates.size

    choice = Choice { candidates, chain: best_chain(candidates) }
    matched = choice.matched()
    if matched.any(it => is_weak_in_warm_up(it, warm_up))
        and (waits_for(warm_up, matched) or waits_for(warm_up, found)) {
      candidates.retain(it => not is_weak_in_warm_up(it, warm_up))
    } else if matched is [.., previous, last] and is_weak_and_late(previous, last) {
      candidates.retain(it => not is_weak_and_late(previous, it))
    } else {
      return choice
    }
  }
}

pub spec fn starts_after_warm_up(efforts: [Pairing], warm_up: Size) -> Bool {
  starts = efforts.filter(it => not it.is_weak).map(it => it.effort.span.start)
  starts.min() is some(first) and first + 30 >= warm_up
}

fn is_weak_in_warm_up(it: Pairing, warm_up: Size) -> Bool {
  it.is_weak and it.effort.span.end <= warm_up
}

// Whether the first of these efforts that isn't weak leaves time for the whole warm-up.
fn waits_for(warm_up: Size, efforts: [Pairing]) -> Bool {
  efforts.any(it => not it.is_weak)
    and efforts.all(it => it.is_weak or it.effort.span.start >= warm_up - early_start)
}

fn is_weak_and_late(previous: Pairing, next: Pairing) -> Bool {
  next.is_weak
    and next.effort.span.start >= previous.effort.span.end
    and extra_rest(previous, next) > most_lateness
}
