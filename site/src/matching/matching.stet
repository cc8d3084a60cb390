// Fits a ride's efforts to a plan's intervals.
import ../plan/plan { Ftp, Interval }
import ../ride/ride { Ride }
import ./align { is_best_chain, is_chain }
import ./by_hand { effort_by_hand }
import ./candidates { candidates_for, describes, is_candidate, proposed_for }
import ./choice { choose }
import ./climbs { is_late, starts_after_warm_up }
import ./corrections { Corrections }
import ./efforts { Effort }
import ./measure { Measure, length_of }
import ./pairing { Pairing }
import ./splits { has_split_repeat }

// Each interval has one place here, so it has at most one effort.
pub type Matching { pub readonly efforts: List<Effort?> }
  // The efforts are in the plan's order, and no second of the ride counts toward two of them.
  claim every later in 0..@efforts.size {
    every earlier in 0..later {
      if @efforts[earlier] is some(first) and @efforts[later] is some(second) {
        first.span.end <= second.span.start
      }
    }
  }

pub fn Matching.new(
  ride: Ride,
  intervals: [Interval],
  ftp: Ftp,
  corrections: Corrections = Corrections(),
) -> Matching {
  claim result.efforts.size == intervals.size
  claim every position, effort in result.efforts {
    if corrections.is_marked_skipped(position) { effort is none }
  }

  // The efforts are those of the best chain, among all the candidates that aren't left out.
  claim if candidates_for(ride, intervals, ftp, corrections) returns found
      and choose(found, intervals.first()?.due else 0) returns choice {
    is_best_chain(choice.candidates, choice.chain) and result.is_made_of(choice.matched())
  }

  // A hand match is never moved, dropped or given to another interval.
  claim every position, effort in result.efforts {
    if corrections.hand_match(position) is some(span) {
      effort is some(it)
        and it.span == span
        and it == effort_by_hand(span, ride, intervals[position])
    }
  }

  // Each of the others was found for its own interval, and keeps to the limits on length and
  // pauses.
  claim every position, effort in result.efforts {
    if effort is some(it) and not corrections.is_by_hand(position) {
      proposed_for(position, ride, intervals, ftp).has(it)
        and it.is_within_limits(ride, intervals[position].seconds())
    }
  }

  // Both climb rules hold of the efforts that the page is given.
  claim result.keeps_climbs_from_the_warm_up(ride, intervals, corrections)
  claim result.keeps_climbs_from_the_way_home(ride, intervals, corrections)

  // No repeat takes two places, whether or not another effort is matched between its parts.
  claim result.has_no_split_repeat(ride, intervals, corrections)

  warm_up = intervals.first()?.due else 0
  choice = choose(candidates_for(ride, intervals, ftp, corrections), warm_up)
  matching = matching_of(choice.chain, choice.candidates, intervals.size)
  prove every it in choice.matched() {
    is_candidate(it, ride, intervals, ftp, corrections)
      and not corrections.is_marked_skipped(it.slot.position)
  }

  proof the_rule_for_the_warm_up_carries_over(
    matching,
    choice.matched(),
    ride,
    intervals,
    corrections,
  )
  proof the_rule_for_the_way_home_carries_over(
    matching,
    choice.matched(),
    ride,
    intervals,
    corrections,
  )
  proof the_rule_for_splits_carries_over(matching, choice.matched(), ride, intervals, corrections)
  matching
}

// If the first effort that isn't weak leaves time for the warm-up, no weak one ends inside that,
// unless it's a hand match.
pub spec fn Matching.keeps_climbs_from_the_warm_up(
  self,
  ride: Ride,
  intervals: [Interval],
  corrections: Corrections,
) -> Bool {
  require @efforts.size == intervals.size

  every first, effort in @efforts {
    if effort is some(good)
        and @is_first_good_one(first, ride, intervals)
        and good.span.start + 30 >= intervals[0].due {
      every earlier in 0..first {
        if @efforts[earlier] is some(weak) and not corrections.is_by_hand(earlier) {
          weak.span.end > intervals[0].due
        }
      }
    }
  }
}

spec fn Matching.is_first_good_one(self, first: Int, ride: Ride, intervals: [Interval]) -> Bool {
  require 0 <= first < @efforts.size == intervals.size

  every at in 0..=first {
    if @efforts[at] is some(it) {
      Measure(ride, intervals[at], it) returns _
        and Measure(ride, intervals[at], it).is_weak() == (at < first)
    }
  }
}

// The last effort is never a weak one that's over 15 minutes late, unless it's a hand match.
pub spec fn Matching.keeps_climbs_from_the_way_home(
  self,
  ride: Ride,
  intervals: [Interval],
  corrections: Corrections,
) -> Bool {
  require @efforts.size == intervals.size

  every at, effort in @efforts {
    every before in 0..at {
      if effort is some(last)
          and @efforts[before] is some(previous)
          and @are_last_two(before, at)
          and not corrections.is_by_hand(at)
          and Measure(ride, intervals[at], last) returns measure
          and measure.is_weak() {
        planned_between = intervals[at].due - (intervals[before].due + intervals[before].seconds())
        last.span.start <= previous.span.end + planned_between + 900
      }
    }
  }
}

// Of any two efforts that are Cut short, the second starts once the first's planned length is up,
// or after over half of the time that the plan has between them. Only two hand matches are excused.
pub spec fn Matching.has_no_split_repeat(
  self,
  ride: Ride,
  intervals: [Interval],
  corrections: Corrections,
) -> Bool {
  require @efforts.size == intervals.size

  every at, effort in @efforts {
    every before in 0..at {
      if effort is some(second)
          and @efforts[before] is some(first)
          and not (corrections.is_by_hand(before) and corrections.is_by_hand(at))
          and length_of(ride, intervals[before], first) returns :cut_short
          and length_of(ride, intervals[at], second) returns :cut_short {
        planned_between = intervals[at].due - (intervals[before].due + intervals[before].seconds())
        second.span.start >= first.span.start + intervals[before].seconds()
          or 2 * (second.span.start - first.span.end) > planned_between
      }
    }
  }
}

// Each of these pairings has its effort at its own interval, and no other interval has one.
pub spec fn Matching.is_made_of(self, matched: [Pairing]) -> Bool {
  (every it in matched { @efforts.get(it.slot.position) == some(some(it.effort)) })
    and every position, effort in @efforts {
      effort is none or any it in matched { it.slot.position == position }
    }
}

spec fn Matching.are_last_two(self, before: Int, last: Int) -> Bool {
  every position, effort in @efforts { position <= before or position == last or effort is none }
}

fn matching_of(chain: [Size], candidates: [Pairing], count: Size) -> Matching {
  proved require is_chain(candidates, chain)
  proved require every it in candidates { it.slot.position < count }
  claim result.efforts.size == count and result.is_made_of(chain.map(pick => candidates[pick]))

  proof every_link_comes_before_the_later(candidates, chain)
  Matching { efforts: List.filled_by(count, position => effort_at(position, candidates, chain)) }
}

fn effort_at(position: Size, candidates: [Pairing], chain: [Size]) -> Effort? {
  pick = try chain.first_where(pick => candidates[pick].slot.position == position)
  candidates[pick].effort
}

proof fn every_link_comes_before_the_later(candidates: [Pairing], chain: [Size]) {
  require is_chain(candidates, chain)
  claim every later in 0..chain.size {
    every earlier in 0..later {
      candidates[chain[earlier]].comes_before(candidates[chain[later]])
    }
  }

  decreases chain.size

  if chain.size > 1 {
    every_link_comes_before_the_later(candidates, chain[..chain.size - 1])
  }
}

spec fn is_in_order(matched: [Pairing]) -> Bool {
  every later in 0..matched.size {
    every earlier in 0..later { matched[earlier].comes_before(matched[later]) }
  }
}

// `choose` keeps each rule for its pairings. These lemmas carry that over to the matching.
proof fn the_rule_for_the_warm_up_carries_over(
  matching: Matching,
  matched: [Pairing],
  ride: Ride,
  intervals: [Interval],
  corrections: Corrections,
) {
  require matching.efforts.size == intervals.size and matching.is_made_of(matched)
  require every it in matched { describes(it, ride, intervals) }
  require every it in matched {
    not it.is_by_hand or corrections.is_by_hand(it.slot.position)
  }

  require if intervals.size > 0 and starts_after_warm_up(matched, intervals[0].due) {
    every it in matched {
      not it.measure.is_weak() or it.is_by_hand or it.effort.span.end > intervals[0].due
    }
  }

  claim matching.keeps_climbs_from_the_warm_up(ride, intervals, corrections)

  prove every first, effort in matching.efforts {
    if effort is some(good)
        and matching.is_first_good_one(first, ride, intervals)
        and good.span.start + 30 >= intervals[0].due {
      starts_after_warm_up(matched, intervals[0].due)
    }
  } by {
    prove any it in matched { not it.measure.is_weak() }
    prove every it in matched { it.measure.is_weak() or it.slot.position >= first }
    prove every it in matched {
      it.measure.is_weak() or it.effort.span.start + 30 >= intervals[0].due
    }
  }
}

proof fn the_rule_for_the_way_home_carries_over(
  matching: Matching,
  matched: [Pairing],
  ride: Ride,
  intervals: [Interval],
  corrections: Corrections,
) {
  require matching.efforts.size == intervals.size
    and matching.is_made_of(matched)
    and is_in_order(matched)
  require every it in matched { describes(it, ride, intervals) }
  require every it in matched {
    not it.is_by_hand or corrections.is_by_hand(it.slot.position)
  }

  require if matched is [.., before, last] {
    not last.measure.is_weak() or last.is_by_hand or not is_late(before, last)
  }

  claim matching.keeps_climbs_from_the_way_home(ride, intervals, corrections)
}

proof fn the_rule_for_splits_carries_over(
  matching: Matching,
  matched: [Pairing],
  ride: Ride,
  intervals: [Interval],
  corrections: Corrections,
) {
  require matching.efforts.size == intervals.size and matching.is_made_of(matched)
  require every it in matched { describes(it, ride, intervals) }
  require every it in matched {
    not it.is_by_hand or corrections.is_by_hand(it.slot.position)
  }

  require not has_split_repeat(matched)
  claim matching.has_no_split_repeat(ride, intervals, corrections)
}
