// Chooses the pairings that tell the most believable story of the whole ride.
import ./pairing { Pairing, first_marks, next_marks }

// A chain picks candidates by their indexes, and goes forward in both the plan and the ride. No two
// in a row are the parts of one repeat.
pub spec fn is_chain(candidates: [Pairing], chain: [Size]) -> Bool {
  (every pick in chain { pick < candidates.size }) and every link in 1..chain.size {
    candidates[chain[link - 1]].may_lead_to(candidates[chain[link]])
  }
}

pub spec fn score(candidates: [Pairing], chain: [Size]) -> Int {
  require is_chain(candidates, chain)
  decreases chain.size

  match chain {
    [] => 0
    [only] => first_marks(candidates[only])
    else => {
      last = chain.size - 1
      score(candidates, chain[..last])
        + next_marks(candidates[chain[last - 1]], candidates[chain[last]])
    }
  }
}

pub spec fn is_in_plan_order(candidates: [Pairing]) -> Bool {
  every later in 0..candidates.size {
    every earlier in 0..later {
      candidates[earlier].slot.position <= candidates[later].slot.position
    }
  }
}

pub spec fn is_best_chain(candidates: [Pairing], chain: [Size]) -> Bool {
  is_chain(candidates, chain) and every other: List<Size> {
    if is_chain(candidates, other) { score(candidates, other) <= score(candidates, chain) }
  }
}

pub fn best_chain(candidates: [Pairing]) -> List<Size> {
  proved require is_in_plan_order(candidates)
  claim is_best_chain(candidates, result)

  var endings = List<Ending>()
  for at in 0..candidates.size {
    // Each candidate so far knows the best score of any chain that ends with it.
    invariant endings.size == at
      and every done in 0..at { is_best_ending(candidates, endings, done, endings[done]) }

    endings.push(best_ending(candidates, endings))
  }

  prove every other: List<Size> {
    if is_chain(candidates, other) and other.size > 0 {
      score(candidates, other) <= endings[other[other.size - 1]].score
    }
  } by {
    no_chain_beats_its_ending(candidates, endings, other)
  }

  var best: Size? = none, most = 0
  for at, ending in endings {
    invariant every earlier in 0..at { endings[earlier].score <= most }
    invariant if best is some(last) {
      last < at and endings[last].score == most > 0
    } else {
      most == 0
    }

    if ending.score > most { (best, most) = (at, ending.score) }
  }

  chain_to(candidates, endings, best else return [])
}

// The score of the best chain that ends with some candidate, and the pick before it in that chain.
data Ending { score: Int, previous: Size? }

spec fn is_reached(candidates: [Pairing], endings: [Ending], at: Int, ending: Ending) -> Bool {
  require 0 <= at < candidates.size and at <= endings.size

  previous = ending.previous else return ending.score == first_marks(candidates[at])
  previous < at
    and candidates[previous].may_lead_to(candidates[at])
    and ending.score == endings[previous].score + next_marks(candidates[previous], candidates[at])
}

spec fn is_best_ending(candidates: [Pairing], endings: [Ending], at: Int, ending: Ending) -> Bool {
  require 0 <= at < candidates.size and at <= endings.size

  is_reached(candidates, endings, at, ending)
    and ending.score >= first_marks(candidates[at])
    and every previous in 0..at {
      if candidates[previous].may_lead_to(candidates[at]) {
        ending.score >= endings[previous].score + next_marks(candidates[previous], candidates[at])
      }
    }
}

// Works out the ending for the first candidate that doesn't have one yet.
fn best_ending(candidates: [Pairing], endings: [Ending]) -> Ending {
  require endings.size < candidates.size
  claim is_best_ending(candidates, endings, endings.size, result)

  next = candidates[endings.size]
  worth = next.worth()
  var best = Ending { score: first_marks(next), previous: none }

  // The latest endings tend to score most, so going backward lets the first test rule out the rest.
  for previous in reverse 0..endings.size {
    so_far = endings[previous].score
    if so_far + worth > best.score and candidates[previous].comes_before(next) {
      score = so_far + next_marks(candidates[previous], next)

      // Few get this far, so the rule for split repeats costs little here.
      if score > best.score and candidates[previous].may_lead_to(next) {
        best = Ending { score, previous }
      }
    }
  }

  best
}

fn chain_to(candidates: [Pairing], endings: [Ending], last: Size) -> List<Size> {
  proved require last < endings.size == candidates.size
  proved require every at in 0..endings.size { is_reached(candidates, endings, at, endings[at]) }
  claim is_chain(candidates, result) and result.last() == some(last)
  claim score(candidates, result) == endings[last].score
  claim terminates
  decreases last

  previous = endings[last].previous else return [last]
  chain_to(candidates, endings, previous) + [last]
}

proof fn no_chain_beats_its_ending(candidates: [Pairing], endings: [Ending], chain: [Size]) {
  require is_in_plan_order(candidates) and endings.size == candidates.size
  require every at in 0..endings.size { is_best_ending(candidates, endings, at, endings[at]) }
  require is_chain(candidates, chain) and chain.size > 0
  claim score(candidates, chain) <= endings[chain[chain.size - 1]].score
  decreases chain.size

  if chain.size > 1 {
    no_chain_beats_its_ending(candidates, endings, chain[..chain.size - 1])
  }
}
