// Leaves the page only those choices that fit around the coach's hand matches, and proves that the
// best of them then has every hand match in it.
import ./align { is_best_chain, is_chain, is_in_plan_order, score }
import ./pairing { Pairing }
import ./splits { are_one_repeat }

pub fn around_hand_matches(found: [Pairing]) -> List<Pairing> {
  claim if is_in_plan_order(found) { is_in_plan_order(result) }
  claim every it in result { found.has(it) and is_usable(it, found) }
  claim every it in found { result.has(it) or not is_usable(it, found) }
  claim if has_orderly_hand_matches(found) { fits_around_hand_matches(result) }
  claim if every it in found { not it.is_by_hand } { result == found }

  by_hand = found.filter(it => it.is_by_hand)
  found.filter(it => it.is_by_hand or by_hand.all(fixed => go_together(it, fixed)))
}

fn go_together(one: Pairing, other: Pairing) -> Bool {
  one.may_lead_to(other) or other.may_lead_to(one)
}

// It's a hand match, or else it's in order with each of them, and isn't part of the same repeat.
pub spec fn is_usable(it: Pairing, found: [Pairing]) -> Bool {
  it.is_by_hand or every fixed in found {
    if fixed.is_by_hand {
      (it.comes_before(fixed) or fixed.comes_before(it))
        and not are_one_repeat(it, fixed)
        and not are_one_repeat(fixed, it)
    }
  }
}

pub spec fn has_orderly_hand_matches(found: [Pairing]) -> Bool {
  every one in found {
    every other in found {
      if one.is_by_hand and other.is_by_hand {
        one == other or one.comes_before(other) or other.comes_before(one)
      }
    }
  }
}

pub spec fn fits_around_hand_matches(candidates: [Pairing]) -> Bool {
  every fixed in candidates {
    every it in candidates {
      not fixed.is_by_hand or it == fixed or go_together(it, fixed)
    }
  }
}

// A chain that passed over a hand match would score more with it, and so wouldn't be the best.
pub proof fn the_best_chain_has_every_hand_match(candidates: [Pairing], chain: [Size]) {
  require is_in_plan_order(candidates) and fits_around_hand_matches(candidates)
  require is_best_chain(candidates, chain)
  claim every it in candidates {
    not it.is_by_hand or any pick in chain { candidates[pick] == it }
  }

  no_longer_than_its_picks(candidates, chain)
  prove every fixed in 0..candidates.size {
    not candidates[fixed].is_by_hand or any pick in chain { candidates[pick] == candidates[fixed] }
  } by {
    if candidates[fixed].is_by_hand
        and every pick in chain { candidates[pick] != candidates[fixed] } {
      prove every pick in chain { go_together(candidates[pick], candidates[fixed]) }
      a_hand_match_adds_to_the_score(candidates, chain, fixed)
      no_longer_than_its_picks(candidates, with_pick(candidates, chain, fixed))
    }
  }
}

proof fn no_longer_than_its_picks(candidates: [Pairing], chain: [Size]) {
  require is_in_plan_order(candidates) and is_chain(candidates, chain)
  claim if chain.last() is some(last) { chain.size <= last + 1 }
  decreases chain.size

  if chain.size > 1 {
    no_longer_than_its_picks(candidates, chain[..chain.size - 1])
  }
}

// The chain with `fixed` put in its place.
spec fn with_pick(candidates: [Pairing], chain: [Size], fixed: Size) -> [Size] {
  require fixed < candidates.size and every pick in chain { pick < candidates.size }
  decreases chain.size

  last = chain.last() else return [fixed]
  if candidates[last].comes_before(candidates[fixed]) { return chain + [fixed] }
  with_pick(candidates, chain[..chain.size - 1], fixed) + [last]
}

proof fn a_hand_match_adds_to_the_score(candidates: [Pairing], chain: [Size], fixed: Size) {
  require is_in_plan_order(candidates) and is_chain(candidates, chain)
  require fixed < candidates.size and candidates[fixed].is_by_hand
  require every pick in chain { go_together(candidates[pick], candidates[fixed]) }

  spec longer = with_pick(candidates, chain, fixed)
  claim longer.size == chain.size + 1 and is_chain(candidates, longer)
  claim longer[chain.size]
    == if chain.last() is some(last) and not candidates[last].comes_before(candidates[fixed]) {
      last
    } else {
      fixed
    }

  // While it comes last, it has enough to spare for the timing of an effort that follows it.
  claim score(candidates, longer)
    > score(candidates, chain) + if longer[chain.size] == fixed { 1000 } else { 0 }

  decreases chain.size

  if chain.size > 0 {
    a_hand_match_adds_to_the_score(candidates, chain[..chain.size - 1], fixed)
  }
}
