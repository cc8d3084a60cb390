// The proof that a skipped interval never shifts the rest out of place.
import ../plan/plan { Ftp, Interval, Plan, is_timetable }
import ../ride/ride { Ride }
import ./align { is_best_chain, is_chain, is_in_plan_order, score }
import ./candidates { candidates_for, describes, is_candidate, proposed_for }
import ./choice { Choice, choose }
import ./climbs { has_early_climb, starts_after_warm_up }
import ./corrections { Corrections }
import ./efforts { Effort }
import ./marks { full_marks }
import ./matching { Matching }
import ./measure { Measure }
import ./pairing { Pairing }

// Say that a rider keeps to the plan's timetable, rides the intervals at the positions in `ridden`
// perfectly, and skips the others. Then each of those is matched at the second that it was due, and
// no other is matched, whichever intervals her efforts resemble. The coach may mark any of the
// skipped ones, or none, and has matched none by hand.
pub proof fn a_skip_shifts_nothing(ride: Ride, plan: Plan, ridden: [Size], marks: Corrections) {
  require is_rising(ridden) and every position in ridden { not marks.is_marked_skipped(position) }
  require every position: Size { not marks.is_by_hand(position) }
  claim if plan.intervals() returns intervals
      and is_ideal(ride, intervals, plan.ftp, ridden) returns true
      and Matching(ride, intervals, plan.ftp, marks) returns matching {
    every position, effort in matching.efforts {
      effort?.span.start == if ridden.has(position) { some(intervals[position].due) } else { none }
    }
  }

  if plan.intervals() returns intervals
      and is_ideal(ride, intervals, plan.ftp, ridden) returns true
      and Matching(ride, intervals, plan.ftp, marks) returns matching {
    found = candidates_for(ride, intervals, plan.ftp, marks)
    each_is_due_after_the_earlier(intervals)

    // The true pairings are among the candidates, and make a chain.
    picks = ridden.map(position => found.find_where(it => is_true_pairing(it, position)) else 0)
    prove every position in ridden {
      any it in found { is_true_pairing(it, position) }
    } by {
      a_true_pairing_is_found(position, found, ride, intervals, plan.ftp, ridden)
    }

    prove picks.size == ridden.size and every at in 0..ridden.size {
      picks[at] < found.size and is_true_pairing(found[picks[at]], ridden[at])
    }

    prove is_chain(found, picks)
    prove starts(found, picks) == ridden.map(position => intervals[position].due)
    prove every it in found { is_explained(it, intervals, ridden) } by {
      a_candidate_is_explained(it, ride, intervals, plan.ftp, ridden, marks)
    }

    // This step isn't needed, but it makes the proof steadier.
    prove every it in found {
      not it.is_by_hand and it.slot.has_warm_up and it.effort.span.length() > 0
    }

    the_true_pairings_are_chosen(found, intervals[0].due, picks)
    matched = choose(found, intervals[0].due).matched()
    prove every it in matched { found.has(it) and describes(it, ride, intervals) }
    prove every it in matched {
      it.slot.position < intervals.size and it.effort.span.start == intervals[it.slot.position].due
    }

    each_effort_is_in_its_place(matching, matched, intervals, ridden)
  }
}

// Whether the plan has a warm-up, and what's found in the ride is a perfect effort for each
// interval in `ridden`. All else that's found has to start with one of those, or be a weak climb in
// the warm-up of a ride that has some. This is ordinary code so that tests can show that rides meet
// it.
pub fn is_ideal(ride: Ride, intervals: [Interval], ftp: Ftp, ridden: [Size]) -> Bool {
  claim if result {
    intervals.size > 0
      and intervals[0].due > 0
      and (every position in ridden { position < intervals.size })
      and every position in 0..intervals.size {
        is_ideal_at(position, ride, intervals, ftp, ridden) returns _
          and is_ideal_at(position, ride, intervals, ftp, ridden)
      }
  }

  if intervals.is_empty() or intervals[0].due == 0 or ridden.any(it => it >= intervals.size) {
    return false
  }

  for position in 0..intervals.size {
    if not is_ideal_at(position, ride, intervals, ftp, ridden) { return false }
  }

  true
}

fn is_ideal_at(
  position: Size,
  ride: Ride,
  intervals: [Interval],
  ftp: Ftp,
  ridden: [Size],
) -> Bool {
  interval = intervals[position]
  efforts = proposed_for(position, ride, intervals, ftp)
  is_found = efforts.any(
    it => is_exact(it, interval.due, interval.seconds())
      and not Measure(ride, interval, it).is_weak()
  )
  (is_found or not ridden.has(position)) and efforts.all(it => {
    ridden.any(other => it.span.start == intervals[other].due)
      or (ridden.size > 0
        and it.span.end <= intervals[0].due
        and Measure(ride, interval, it).is_weak())
  })
}

fn is_exact(effort: Effort, due: Size, seconds: Size) -> Bool {
  effort.fit == full_marks and effort.span.start == due and effort.span.length() == seconds
}

spec fn is_true_pairing(it: Pairing, position: Size) -> Bool {
  it.slot.position == position
    and is_exact(it.effort, it.slot.due, it.slot.seconds)
    and not it.measure.is_weak()
}

spec fn is_explained(it: Pairing, intervals: [Interval], ridden: [Size]) -> Bool {
  require intervals.size > 0 and every position in ridden { position < intervals.size }

  (any position in ridden { it.effort.span.start == intervals[position].due })
    or (it.measure.is_weak() and it.effort.span.end <= intervals[0].due and ridden.size > 0)
}

proof fn a_true_pairing_is_found(
  position: Size,
  found: [Pairing],
  ride: Ride,
  intervals: [Interval],
  ftp: Ftp,
  ridden: [Size],
) {
  require position < intervals.size and ridden.has(position)
  require is_ideal_at(position, ride, intervals, ftp, ridden) returns _
  require is_ideal_at(position, ride, intervals, ftp, ridden)
  require every it in found { describes(it, ride, intervals) }
  require every effort in proposed_for(position, ride, intervals, ftp) {
    any it in found { it.slot.position == position and it.effort == effort }
  }

  claim any it in found { is_true_pairing(it, position) }
}

proof fn a_candidate_is_explained(
  it: Pairing,
  ride: Ride,
  intervals: [Interval],
  ftp: Ftp,
  ridden: [Size],
  marks: Corrections,
) {
  require is_candidate(it, ride, intervals, ftp, marks)
    and not it.is_by_hand
    and every position in ridden { position < intervals.size }
  require is_ideal_at(it.slot.position, ride, intervals, ftp, ridden) returns _
  require is_ideal_at(it.slot.position, ride, intervals, ftp, ridden)
  claim is_explained(it, intervals, ridden)
}

proof fn each_is_due_after_the_earlier(intervals: [Interval]) {
  require is_timetable(intervals)
  claim every later in 0..intervals.size {
    every earlier in 0..later {
      intervals[earlier].due + intervals[earlier].seconds() < intervals[later].due
    }
  }

  decreases intervals.size

  if intervals.size > 1 {
    each_is_due_after_the_earlier(intervals[..intervals.size - 1])
  }
}

proof fn each_effort_is_in_its_place(
  matching: Matching,
  matched: [Pairing],
  intervals: [Interval],
  ridden: [Size],
) {
  require is_timetable(intervals)
    and matching.efforts.size == intervals.size
    and matching.is_made_of(matched)
  require every it in matched {
    it.slot.position < intervals.size and it.effort.span.start == intervals[it.slot.position].due
  }

  require matched.size == ridden.size and every at in 0..ridden.size {
    ridden[at] < intervals.size and matched[at].effort.span.start == intervals[ridden[at]].due
  }

  claim every position, effort in matching.efforts {
    effort?.span.start == if ridden.has(position) { some(intervals[position].due) } else { none }
  }

  // No two intervals are due at once, so an effort's start tells which one it was matched to.
  each_is_due_after_the_earlier(intervals)
  prove every at in 0..ridden.size { matched[at].slot.position == ridden[at] }
}

// This is the heart of it, for any candidates. Here `ridden` picks the true ones among them.
pub proof fn the_true_pairings_are_chosen(found: [Pairing], warm_up: Size, ridden: [Size]) {
  require is_in_plan_order(found) and is_chain(found, ridden) and are_ideal(found, warm_up, ridden)
  claim choose(found, warm_up).matched().map(it => it.effort.span.start) == starts(found, ridden)
  claim every it in choose(found, warm_up).matched() { it.effort.span.start == it.slot.due }

  // No effort is more punctual than a true one, so none of those is ever taken for a surge.
  prove every earlier: Choice { not earlier.is_first_to_share_out(found, found, warm_up) } by {
    if earlier.is_first_to_share_out(found, found, warm_up) {
      a_choice_among_the_true_pairings(earlier, found, warm_up, ridden)
    }
  }

  a_choice_among_the_true_pairings(choose(found, warm_up), found, warm_up, ridden)
}

spec fn are_ideal(found: [Pairing], warm_up: Size, ridden: [Size]) -> Bool {
  require is_chain(found, ridden)

  is_perfect(found, ridden)
    and (every it in found { it.slot.has_warm_up and it.effort.span.length() > 0 })
    and (every it in found { it.slot.due >= warm_up and not it.is_by_hand })
    and (every pick in ridden { not found[pick].measure.is_weak() })
    // The ride has no other efforts, apart from weak climbs in the warm-up if she rode any
    // interval.
    and every it in found {
      starts(found, ridden).has(it.effort.span.start)
        or (it.measure.is_weak() and it.effort.span.end <= warm_up and ridden.size > 0)
    }
}

proof fn a_choice_among_the_true_pairings(
  choice: Choice,
  found: [Pairing],
  warm_up: Size,
  ridden: [Size],
) {
  require is_chain(found, ridden) and are_ideal(found, warm_up, ridden)
  require choice.has_every_good_one(found) and not has_early_climb(choice.matched(), found, warm_up)
  require every it in choice.candidates { found.has(it) }
  claim choice.matched().map(it => it.effort.span.start) == starts(found, ridden)
  claim every it in choice.matched() { it.effort.span.start == it.slot.due }

  kept = ridden.map(pick => choice.candidates.find(found[pick]) else 0)
  prove kept.size == ridden.size and every at in 0..ridden.size {
    kept[at] < choice.candidates.size and choice.candidates[kept[at]] == found[ridden[at]]
  }

  prove starts(choice.candidates, kept) == starts(found, ridden)

  // If she rode anything, it came after the warm-up, so no climb was matched.
  prove every it in found { it.measure.is_weak() or it.effort.span.start >= warm_up }
  prove if ridden.size > 0 {
    found.has(found[ridden[0]]) and starts_after_warm_up(found, warm_up)
  }

  the_best_chain_is_the_true_one(choice.candidates, kept, choice.chain)
}

proof fn the_best_chain_is_the_true_one(candidates: [Pairing], ridden: [Size], chosen: [Size]) {
  require is_chain(candidates, ridden) and is_best_chain(candidates, chosen)
  require every it in candidates { it.slot.has_warm_up and it.effort.span.length() > 0 }
  require every it in candidates { not it.is_by_hand }
  require is_perfect(candidates, ridden)
  require every start in starts(candidates, chosen) { starts(candidates, ridden).has(start) }
  claim starts(candidates, chosen) == starts(candidates, ridden)
  claim every pick in chosen {
    candidates[pick].effort.span.start == candidates[pick].slot.due
  }

  // The true chain gets full marks for every effort. The best one has to do as well with no more
  // efforts than that, so it uses them all, and every one of them is on time.
  only_perfection_scores_in_full(candidates, ridden)
  only_perfection_scores_in_full(candidates, chosen)
  no_longer_than(starts(candidates, chosen), starts(candidates, ridden))
}

spec fn is_perfect(candidates: [Pairing], chain: [Size]) -> Bool {
  require is_chain(candidates, chain)

  every pick in chain {
    candidates[pick].effort.fit == full_marks and candidates[pick].lag() == 0
  }
}

spec fn starts(candidates: [Pairing], chain: [Size]) -> [Size] {
  require is_chain(candidates, chain)

  chain.map(pick => candidates[pick].effort.span.start)
}

spec fn is_rising(times: [Size]) -> Bool {
  every later in 0..times.size {
    every earlier in 0..later { times[earlier] < times[later] }
  }
}

proof fn only_perfection_scores_in_full(candidates: [Pairing], chain: [Size]) {
  require is_chain(candidates, chain)
  require every it in candidates { it.slot.has_warm_up and not it.is_by_hand }
  claim score(candidates, chain) <= full_marks * chain.size
  claim (score(candidates, chain) == full_marks * chain.size) == is_perfect(candidates, chain)
  decreases chain.size

  if chain.size > 1 {
    only_perfection_scores_in_full(candidates, chain[..chain.size - 1])
  }
}

proof fn no_longer_than(part: [Size], whole: [Size]) {
  require is_rising(part) and is_rising(whole) and every time in part { whole.has(time) }
  claim part.size <= whole.size
  claim if part.size == whole.size { part == whole }
  decreases whole.size

  if part.size > 0 {
    kept = if part[part.size - 1] == whole[whole.size - 1] { part.size - 1 } else { part.size }
    no_longer_than(part[..kept], whole[..whole.size - 1])
  }
}
