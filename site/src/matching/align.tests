import ../ride/span { Span }
import ./efforts { Effort }
import ./measure { Measure }
import ./pairing { Slot }

// The plan is a 10-minute warm-up, and then four times 5 minutes hard and 3 easy. Each effort is a
// perfect one, which starts at the given minute. The answer is the repeat that each was taken for.
fn repeats_for(minutes: List<Size>, has_warm_up: Bool = true) -> List<Size> {
  measure = Measure { length: :full, power: :on_target }
  var candidates = List<Pairing>()
  for position in 0..4 {
    warm_up = if has_warm_up { 600 } else { 0 }
    rest_before = if position == 0 { warm_up } else { 180 }
    slot = Slot { position, due: warm_up + 480 * position, seconds: 300, rest_before, has_warm_up }
    for minute in minutes {
      span = Span { start: 60 * minute, end: 60 * minute + 300 }
      candidates.push(Pairing { slot, effort: Effort { span, fit: 1000 }, measure })
    }
  }

  best_chain(candidates).map(pick => candidates[pick].slot.position + 1)
}

test "the timing shows which of four equal repeats was skipped" {
  expect repeats_for([18, 26, 34]) == [2, 3, 4]
  expect repeats_for([10, 26, 34]) == [1, 3, 4]
  expect repeats_for([10, 18, 34]) == [1, 2, 4]
  expect repeats_for([10, 18, 26]) == [1, 2, 3]
  expect repeats_for([10, 34]) == [1, 4]
  expect repeats_for([]).is_empty()
}

test "extra rest isn't a skip, even when it's as long as one" {
  expect repeats_for([10, 26, 42, 90]) == [1, 2, 3, 4]
  expect repeats_for([10, 22, 30]) == [1, 2, 3]
  expect repeats_for([12, 31, 41]) == [1, 3, 4]
  expect repeats_for([22, 38]) == [2, 4]
}

test "a long warm-up isn't a skip, and nor is one that the plan doesn't mention" {
  expect repeats_for([40, 48, 56]) == [1, 2, 3]
  expect repeats_for([8, 16, 24], has_warm_up: false) == [1, 2, 3]
}
