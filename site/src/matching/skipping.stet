// The proof that a skipped interval never shifts the rest out of place.
import ./align { is_best_chain, is_chain, is_in_plan_order, score }
import ./climbs { choose, starts_after_warm_up }
import ./efforts { full_marks }
import ./pairing { Pairing }

// Say that a rider keeps to the plan's timetable, rides some of its intervals perfectly, and skips
// any of the others. Then every effort goes back to the interval that was due then, whichever other
// intervals it resembles.
pub proof fn a_skip_shifts_nothing(found: [Pairing], warm_up: Size, ridden: [Size]) {
  require is_in_plan_order(found) and is_chain(found, ridden) and is_perfect(found, ridden)
  require every it in found { it.slot.has_warm_up and it.effort.span.length() > 0 }
  require every it in found { it.slot.due >= warm_up }
  require every pick in ridden { not found[pick].is_weak }

  // The ride has no other efforts, apart from weak climbs in the warm-up if she rode any interval.
  require every it in found {
    starts(found, ridden).has(it.effort.span.start)
      or (it.is_weak and it.effort.span.end <= warm_up and ridden.size > 0)
  }

  claim choose(found, warm_up).matched().map(it => it.effort.span.start) == starts(found, ridden)
  claim every it in choose(found, warm_up).matched() { it.effort.span.start == it.slot.due }

  choice = choose(found, warm_up)
  kept = ridden.map(pick => choice.candidates.find(found[pick]) else 0)
  prove kept.size == ridden.size and every at in 0..ridden.size {
    kept[at] < choice.candidates.size and choice.candidates[kept[at]] == found[ridden[at]]
  }

  prove starts(choice.candidates, kept) == starts(found, ridden)

  // If she rode anything, it came after the warm-up, so no climb was matched.
  prove every it in found { it.is_weak or it.effort.span.start >= warm_up }
  prove if ridden.size > 0 {
    found.has(found[ridden[0]]) and starts_after_warm_up(found, warm_up)
  }

  prove every it in choice.matched() { starts(found, ridden).has(it.effort.span.start) }
  the_best_chain_is_the_true_one(choice.candidates, kept, choice.chain)
}

proof fn the_best_chain_is_the_true_one(candidates: [Pairing], ridden: [Size], chosen: [Size]) {
  require is_chain(candidates, ridden) and is_best_chain(candidates, chosen)
  require every it in candidates { it.slot.has_warm_up and it.effort.span.length() > 0 }
  require is_perfect(candidates, ridden)
  require every start in starts(candidates, chosen) { starts(candidates, ridden).has(start) }
  claim starts(candidates, chosen) == starts(candidates, ridden)
  claim every pick in chosen {
    candidates[pick].effort.span.start == candidates[pick].slot.due
  }

  // The true chain gets full marks for every effort. The best one has to do as well with no more
  // efforts than that, so it uses them all, and every one of them is on time.
  only_perfection_scores_in_full(candidates, ridden)
  only_perfection_scores_in_full(candidates, chosen)
  no_longer_than(starts(candidates, chosen), starts(candidates, ridden))
}

spec fn is_perfect(candidates: [Pairing], chain: [Size]) -> Bool {
  require is_chain(candidates, chain)

  every pick in chain {
    candidates[pick].effort.fit == full_marks and candidates[pick].lag() == 0
  }
}

spec fn starts(candidates: [Pairing], chain: [Size]) -> [Size] {
  require is_chain(candidates, chain)

  chain.map(pick => candidates[pick].effort.span.start)
}

spec fn is_rising(times: [Size]) -> Bool {
  every later in 0..times.size {
    every earlier in 0..later { times[earlier] < times[later] }
  }
}

proof fn only_perfection_scores_in_full(candidates: [Pairing], chain: [Size]) {
  require is_chain(candidates, chain)
  require every it in candidates { it.slot.has_warm_up }
  claim score(candidates, chain) <= full_marks * chain.size
  claim (score(candidates, chain) == full_marks * chain.size) == is_perfect(candidates, chain)
  decreases chain.size

  if chain.size > 1 {
    only_perfection_scores_in_full(candidates, chain[..chain.size - 1])
  }
}

proof fn no_longer_than(part: [Size], whole: [Size]) {
  require is_rising(part) and is_rising(whole) and every time in part { whole.has(time) }
  claim part.size <= whole.size
  claim if part.size == whole.size { part == whole }
  decreases whole.size

  if part.size > 0 {
    kept = if part[part.size - 1] == whole[whole.size - 1] { part.size - 1 } else { part.size }
    no_longer_than(part[..kept], whole[..whole.size - 1])
  }
}
