// What the coach knows that the trace can't show.
import ../plan/plan { Interval }
import ../ride/ride { Ride }
import ../ride/span { Span }
import ./by_hand { trimmed }

pub type Correction = skipped | by_hand(Span)

// Why a stretch can't be matched by hand. A clash is with the interval in that position.
pub type Refusal = no_effort | clash(Size)

// Each interval has one at most. They're only looked up by its position in the plan, so no answer
// can depend on the order in which she made them.
pub type Corrections { made: Map<Size, Correction> }
  claim every _, it in @made {
    if it is :by_hand(span) { span.start < span.end }
  }
  // The hand matches are in the plan's order, and no two share a second.
  claim every earlier, one in @made {
    every later, other in @made {
      if earlier < later and one is :by_hand(first) and other is :by_hand(second) {
        first.end <= second.start
      }
    }
  }

pub fn Corrections.new(marked_skipped: [Size] = []) -> Corrections {
  claim every it: Size {
    result.at(it) == if marked_skipped.has(it) { some(:skipped) } else { none }
  }

  var corrections = Corrections { made: Map() }
  for position in marked_skipped { corrections.mark_skipped(position) }
  corrections
}

pub fn Corrections.at(self, position: Size) -> Correction? { @made.get(position) }

pub fn Corrections.is_marked_skipped(self, position: Size) -> Bool {
  @at(position) is some(:skipped)
}

pub fn Corrections.is_by_hand(self, position: Size) -> Bool { @at(position) is some(:by_hand(_)) }

pub fn Corrections.hand_match(self, position: Size) -> Span? {
  if @at(position) is some(:by_hand(span)) { span } else { none }
}

// Each has its interval's position.
pub fn Corrections.hand_matches(self) -> List<(Size, Span)> {
  @made.keys().sorted().filter_map(position => (position, try @hand_match(position)))
}

// Whether `span` shares a second with any hand match.
pub fn Corrections.overlap(self, span: Span) -> Bool {
  claim result == any position: Size { @hand_match(position)?.overlap(span) is not none }

  @made.any((_, it) => it is :by_hand(taken) and taken.overlap(span) is not none)
}

// The positions of the intervals that are marked as skipped.
pub fn Corrections.marked_skipped(self) -> List<Size> {
  @made.keys().filter(position => @is_marked_skipped(position)).sorted()
}

pub fn Corrections.mark_skipped(edit self, position: Size) {
  claim @is_marked_skipped(position)
  claim every other: Size { other == position or @at(other) == old @at(other) }

  @made[position] = :skipped
}

pub fn Corrections.match_by_hand(
  edit self,
  position: Size,
  stretch: Span,
  ride: Ride,
  interval: Interval,
) -> Refusal? {
  // A refusal changes nothing. Otherwise the trimmed stretch replaces this interval's correction.
  spec kept = trimmed(stretch, ride, interval)
  claim if result is none { @hand_match(position) == kept } else { identical(self, old self) }
  claim every other: Size { other == position or @at(other) == old @at(other) }

  // It's refused just when it has no effort in it or it clashes, and the lowest clash is named.
  claim (result == some(:no_effort)) == (kept is none)
  claim every other: Size {
    if kept is some(span) and (old self).clashes(position, span, other) {
      result is some(:clash(named)) and named <= other
    }
  }

  claim if result is some(:clash(named)) {
    kept is some(span) and (old self).clashes(position, span, named)
  }

  span = trimmed(stretch, ride, interval) else return :no_effort
  in_the_way = @made.keys().filter(other => {
    @hand_match(other) is some(taken)
      and ((other < position and taken.end > span.start)
        or (other > position and taken.start < span.end))
  })

  if in_the_way.min() is some(lowest) { return :clash(lowest) }
  @made[position] = :by_hand(span)
  none
}

// Another interval's hand match shares a second with `span`, or is out of the plan's order with it.
spec fn Corrections.clashes(self, position: Size, span: Span, other: Size) -> Bool {
  other != position
    and @hand_match(other) is some(taken)
    and (taken.overlap(span) is not none or (other < position) != (taken.start < span.start))
}

// Hands the interval back to the page.
pub fn Corrections.undo(edit self, position: Size) {
  claim @at(position) is none
  claim every other: Size { other == position or @at(other) == old @at(other) }

  @made.swap_remove(position)
}

// A correction outlasts a change to the plan if it's still on the same interval, going by the
// lengths of that one and those before it. A hand match is then trimmed for its new target.
pub fn Corrections.carried_over(
  self,
  before: [Interval],
  after: [Interval],
  ride: Ride,
) -> Corrections {
  claim every position: Size {
    result.at(position)
      == if keeps_its_place(position, before, after) {
        @at(position)?.trimmed_for(after[position], ride)
      } else {
        none
      }
  }

  var made = Map<Size, Correction>()
  for position, interval in after {
    invariant every done: Size {
      made.get(done)
        == if done < position and keeps_its_place(done, before, after) {
          @at(done)?.trimmed_for(after[done], ride)
        } else {
          none
        }
    }

    invariant every done, it in made {
      if it is :by_hand(kept) {
        @hand_match(done) is some(span) and span.start <= kept.start < kept.end <= span.end
      }
    }

    if keeps_its_place(position, before, after)
        and @at(position)?.trimmed_for(interval, ride) is some(kept) {
      made[position] = kept
    }
  }

  Corrections { made }
}

fn Correction.trimmed_for(self, interval: Interval, ride: Ride) -> Correction? {
  match self {
    :skipped => :skipped
    :by_hand(span) => :by_hand(try trimmed(span, ride, interval))
  }
}

fn keeps_its_place(position: Size, before: [Interval], after: [Interval]) -> Bool {
  position < min(before.size, after.size)
    and before[..=position].map(it => it.seconds()) == after[..=position].map(it => it.seconds())
}
