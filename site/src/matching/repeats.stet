// Keeps repeats from being joined into a long effort by their rests. surges.stet passes over any
// stretch that holds some.
import ../ride/span { Span }
import ./pairing { Pairing, extra_rest }
import ./stops { is_within_half_a_rest }

// A stop in a long stretch may be traffic, or the rest between two repeats. Two halves that are off
// target as repeats are likelier to be the long effort, so at another power it takes three.
pub fn holds_a_repeat(long: Pairing, matched: [Pairing]) -> Bool {
  for count in 2..=3 {
    for first in 0..=matched.size - count {
      in_a_row = matched[first..first + count]
      if in_a_row.any(it => it.overlaps(long))
          and (count == 3 or in_a_row.all(it => it.measure.is_as_planned()))
          and are_repeats(in_a_row, long) {
        return true
      }
    }
  }

  false
}

// Each follows the last after about the time that the plan has between them, and both stand apart.
fn are_repeats(in_a_row: [Pairing], long: Pairing) -> Bool {
  for at in 1..in_a_row.size {
    (earlier, later) = (in_a_row[at - 1], in_a_row[at])
    rest = later.slot.rest_before
    if not is_within_half_a_rest(extra_rest(earlier, later), rest)
        or not stands_apart(earlier, long, rest)
        or not stands_apart(later, long, rest) {
      return false
    }
  }

  in_a_row.all(it => it.measure.length == :full and it.slot.seconds < long.slot.seconds)
}

// A surge has more of the long effort beside it, where a repeat has a break on each side. A tenth
// of that may be riding, since a jagged trace blurs the edges.
fn stands_apart(it: Pairing, long: Pairing, rest: Size) -> Bool {
  Span { start, end } = it.effort.span
  beside = riding_between(start - rest / 2, start, long) + riding_between(end, end + rest / 2, long)
  10 * beside <= rest
}

fn riding_between(start: Int, end: Int, long: Pairing) -> i128 {
  long.riding.sum(run => i128(max(min(run.end, end) - max(run.start, start), 0)))
}
