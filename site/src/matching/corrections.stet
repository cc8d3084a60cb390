// What the coach knows that the trace can't show.
import ../plan/plan { Interval }

pub type Correction = skipped

// Each interval has one at most. They're only looked up by its position in the plan, so no answer
// can depend on the order in which she made them.
pub type Corrections { made: Map<Size, Correction> }

pub fn Corrections.new(struck_out: [Size] = []) -> Corrections {
  var corrections = Corrections { made: Map() }
  for position in struck_out { corrections.strike_out(position) }
  corrections
}

pub fn Corrections.at(self, position: Size) -> Correction? { @made.get(position) }

pub fn Corrections.is_struck_out(self, position: Size) -> Bool { @at(position) is some(:skipped) }

// The positions of the intervals that are marked as skipped.
pub fn Corrections.struck_out(self) -> List<Size> {
  @made.keys().filter(position => @is_struck_out(position)).sorted()
}

pub fn Corrections.strike_out(edit self, position: Size) {
  claim @is_struck_out(position)
  claim every other: Size { other == position or @at(other) == old @at(other) }

  @made[position] = :skipped
}

// Hands the interval back to the page.
pub fn Corrections.undo(edit self, position: Size) {
  claim @at(position) is none
  claim every other: Size { other == position or @at(other) == old @at(other) }

  @made.swap_remove(position)
}

// A correction outlasts a change to the plan if it's still on the same interval, going by the
// lengths of that one and those before it.
pub fn Corrections.carried_over(self, before: [Interval], after: [Interval]) -> Corrections {
  Corrections { made: @made.filter((position, _) => keeps_its_place(position, before, after)) }
}

fn keeps_its_place(position: Size, before: [Interval], after: [Interval]) -> Bool {
  position < min(before.size, after.size)
    and before[..=position].map(it => it.seconds()) == after[..=position].map(it => it.seconds())
}
