// Leaves the page only those choices that fit around the coach's hand matches.
import ./pairing { Pairing }

pub fn around_hand_matches(found: [Pairing]) -> List<Pairing> {
  by_hand = found.filter(it => it.is_by_hand)
  found.filter(it => it.is_by_hand or by_hand.all(fixed => go_together(it, fixed)))
}

// They're in the plan's order, and aren't the parts of one repeat.
fn go_together(one: Pairing, other: Pairing) -> Bool {
  one.may_lead_to(other) or other.may_lead_to(one)
}
