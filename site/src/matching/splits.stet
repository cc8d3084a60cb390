// Keeps a repeat that's split by a lull from taking two places. A chain never has both parts in a
// row, so this looks for those that have another effort matched between them.
import ./pairing { Pairing }

// Both would be cut short, the second starts before the first's planned length is up, and the lull
// is at most half of what the plan has between them. Two hand matches are never one repeat.
pub spec fn are_one_repeat(first: Pairing, second: Pairing) -> Bool {
  planned_between = second.slot.due - (first.slot.due + first.slot.seconds)
  first.comes_before(second)
    and first.measure.is_cut_short()
    and second.measure.is_cut_short()
    and not (first.is_by_hand and second.is_by_hand)
    and second.effort.span.start - first.effort.span.start < first.slot.seconds
    and 2 * (second.effort.span.start - first.effort.span.end) <= planned_between
}

pub spec fn has_split_repeat(matched: [Pairing]) -> Bool {
  any first in matched {
    any second in matched { are_one_repeat(first, second) }
  }
}

// It's one part of a repeat, and another part that fits at least as well is matched too.
pub spec fn is_spare(it: Pairing, matched: [Pairing]) -> Bool {
  matched.has(it) and any other in matched {
    (are_one_repeat(it, other) or are_one_repeat(other, it)) and it.effort.fit <= other.effort.fit
  }
}

pub fn spare_part(matched: [Pairing]) -> Pairing? {
  claim (result is not none) == has_split_repeat(matched)
  claim if result is some(it) { is_spare(it, matched) }

  for first in matched {
    if matched.first_where(it => first.comes_before(it) and first.is_resumed_by(it))
        is some(second) {
      return if first.effort.fit < second.effort.fit { first } else { second }
    }
  }

  none
}
