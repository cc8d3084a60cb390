// Makes the best choice among the candidates that breaks none of the rules in climbs.stet,
// surges.stet and splits.stet. A choice that breaks one is made again without the stretches that
// the rule is about. A hand match is never one of those.
import ./align { best_chain, is_best_chain, is_in_plan_order }
import ./around {
  around_hand_matches, fits_around_hand_matches, has_orderly_hand_matches,
  the_best_chain_has_every_hand_match,
}
import ./climbs {
  before_late_climb, has_early_climb, has_late_climb, is_late, is_weak_and_late, is_weak_in_warm_up,
  matches_early_climb,
}
import ./pairing { Pairing }
import ./splits { has_split_repeat, is_spare, spare_part }
import ./surges { is_shared_out, is_surge_in, shared_out }

// The candidates that weren't left out, and the best chain among them.
pub type Choice { pub readonly candidates: List<Pairing>, pub readonly chain: List<Size> }
  claim is_best_chain(@candidates, @chain)

fn Choice.new(take candidates: List<Pairing>) -> Choice {
  proved require is_in_plan_order(candidates)
  claim result.candidates == candidates

  chain = best_chain(candidates)
  Choice { candidates, chain }
}

pub fn Choice.matched(self) -> List<Pairing> { @chain.map(pick => @candidates[pick]) }

// A stray may have pushed the other efforts out of place, so the choice is made again without it.
pub fn choose(found: [Pairing], warm_up: Size) -> Choice {
  proved require is_in_plan_order(found) and has_orderly_hand_matches(found)
  claim terminates

  // Every hand match is chosen. Of the stretches that fit around those, only a weak one is ever
  // left out, unless a long effort is still shared out once no climb is matched in the warm-up.
  spec usable = around_hand_matches(found)
  claim every it in found { not it.is_by_hand or result.matched().has(it) }
  claim every it in result.candidates { found.has(it) and usable.has(it) }
  claim result.has_every_good_one(usable)
    or any earlier: Choice { earlier.is_first_to_share_out(usable, found, warm_up) }

  // Nothing is left out unless the best chain of all would break a rule.
  claim if Choice(usable) returns first { result == first or first.breaks_a_rule(found, warm_up) }

  // Each stretch that's left out is one that a rule is about, in a best chain that broke that rule.
  claim every it in usable {
    result.candidates.has(it) or any earlier: Choice {
      earlier.rules_out(it, found, warm_up) and earlier.is_between(result.candidates, usable)
    }
  }

  claim not has_early_climb(result.matched(), found, warm_up)
  claim not has_late_climb(result.matched())
  claim not has_split_repeat(result.matched())
  claim not result.shares_out_a_long_effort()

  var choice = Choice(around_hand_matches(found))
  loop {
    // Whatever has gone so far was ruled out by one of the choices on the way.
    invariant every it in usable {
      choice.candidates.has(it) or any earlier: Choice {
        earlier.rules_out(it, found, warm_up) and earlier.is_between(choice.candidates, usable)
      }
    }

    invariant choice.has_every_good_one(usable)
      or any earlier: Choice { earlier.is_first_to_share_out(usable, found, warm_up) }

    invariant every it in usable { not it.is_by_hand or choice.candidates.has(it) }
    decreases choice.candidates.size

    proof the_best_chain_has_every_hand_match(choice.candidates, choice.chain)
    kept = choice.without_strays(found, warm_up) else return choice
    prove choice.is_between(kept, usable)

    choice = Choice(kept)
  }
}

// The candidates that remain, or none if this choice breaks no rule.
fn Choice.without_strays(self, found: [Pairing], warm_up: Size) -> List<Pairing>? {
  proved require is_in_plan_order(@candidates) and fits_around_hand_matches(@candidates)
  claim (result is not none) == @breaks_a_rule(found, warm_up)
  claim if result is some(kept) {
    kept.size < @candidates.size
      and is_in_plan_order(kept)
      and (every it in kept { @candidates.has(it) })
      and every it in @candidates {
        kept.has(it) or (not it.is_by_hand and @rules_out(it, found, warm_up))
      }
  }

  claim if result is some(kept)
      and (has_early_climb(@matched(), found, warm_up) or not @shares_out_a_long_effort()) {
    every it in @candidates { it.measure.is_weak() or kept.has(it) }
  }

  // What's left out never comes back, and each rule judges by what's matched now. So the order
  // matters, and one rule is applied at a time:
  // 1. A climb in the warm-up goes first, since the efforts after it are timed from it, and a good
  //    one could then pass for a surge. The claim above, which skipping.stet needs, relies on this.
  // 2. Surges go next, since a poor last attempt could look late if it were timed from one of them.
  // 3. A climb on the way home goes while the efforts that show it to be late are still matched.
  // 4. A spare part goes last, since it may only have been matched because of one of the others.
  matched = @matched()
  if matches_early_climb(matched, found, warm_up) {
    @candidates.filter(it => not is_weak_in_warm_up(it, warm_up))
  } else if shared_out(matched, @candidates) is some(long) {
    @candidates.filter(it => not is_surge_in(long, it))
  } else if before_late_climb(matched) is some(previous) {
    @candidates.filter(it => not is_weak_and_late(previous, it))
  } else {
    spare = try spare_part(matched)
    @candidates.filter(
      it => it.is_by_hand or not (it.measure.is_cut_short() and it.effort == spare.effort)
    )
  }
}

pub spec fn Choice.breaks_a_rule(self, found: [Pairing], warm_up: Size) -> Bool {
  has_early_climb(@matched(), found, warm_up)
    or has_late_climb(@matched())
    or has_split_repeat(@matched())
    or @shares_out_a_long_effort()
}

pub spec fn Choice.shares_out_a_long_effort(self) -> Bool {
  any long in @candidates { is_shared_out(long, @matched(), @candidates) }
}

pub spec fn Choice.has_every_good_one(self, usable: [Pairing]) -> Bool {
  every it in usable { it.measure.is_weak() or @candidates.has(it) }
}

// It shares out a long effort, with only weak stretches left out so far and no climb to blame.
pub spec fn Choice.is_first_to_share_out(
  self,
  usable: [Pairing],
  found: [Pairing],
  warm_up: Size,
) -> Bool {
  @shares_out_a_long_effort()
    and not has_early_climb(@matched(), found, warm_up)
    and @has_every_good_one(usable)
    and every it in @candidates { usable.has(it) }
}

// This choice breaks a rule, and `it` is one of the stretches that the rule is about.
spec fn Choice.rules_out(self, it: Pairing, found: [Pairing], warm_up: Size) -> Bool {
  opaque
  in_warm_up = has_early_climb(@matched(), found, warm_up) and it.effort.span.end <= warm_up
  on_way_home = has_late_climb(@matched())
    and @matched() is [.., before, _]
    and it.effort.span.start >= before.effort.span.end
    and is_late(before, it)
  is_a_spare_part = it.measure.is_cut_short()
    and any part in @matched() { part.effort == it.effort and is_spare(part, @matched()) }
  is_a_surge = any long in @candidates {
    is_shared_out(long, @matched(), @candidates) and is_surge_in(long, it)
  }

  @candidates.has(it)
    and (is_a_surge or (it.measure.is_weak() and (in_warm_up or on_way_home or is_a_spare_part)))
}

spec fn Choice.is_between(self, kept: [Pairing], found: [Pairing]) -> Bool {
  (every it in kept { @candidates.has(it) }) and every it in @candidates { found.has(it) }
}
