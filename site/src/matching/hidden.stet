// Finds the efforts that are hidden in a longer spell of brisk riding, such as tempo blocks in an
// endurance ride. That takes levels close to the target. Steady riding crosses those too, so each
// effort has to rise above its sides.
import ../plan/plan { Interval }
import ../ride/ride { Ride }
import ../ride/span { Span }
import ./bursts { bursts, bursts_within }
import ./efforts { Effort, made_of, patience }
import ./sides { Sides }

// A surge that's shorter than this isn't taken for an effort that was cut short.
const shortest_attempt = 120

pub fn hidden_efforts(ride: Ride, interval: Interval, sides: Sides) -> List<Effort> {
  claim every it in result { it.is_within_limits(ride, interval.seconds()) }

  tolerance = interval.tolerance()
  low = interval.lowest_watts() * 80 / 100
  spells = bursts(ride, low, patience(interval))

  // One of these levels lies between any power that's on target and a tenth less.
  var found = List<Effort>()
  for percent in 95 - tolerance..=97 + tolerance by 3 {
    invariant every it in found { it.is_within_limits(ride, interval.seconds()) }

    level = interval.lowest_watts() * percent / 100

    // It takes the second amount for a short rest at a tenth less to end a burst.
    for most_to_spend in [level * patience(interval), level * sides.near / 40] {
      pieces = spells.flat_map(spell => {
        out_to_edges(bursts_within(ride, spell, level, most_to_spend), spell, sides)
      })

      // An effort's edges are only sharp if it's well above the level.
      found.append(made_of(pieces, ride, interval, low).filter(it => it.watts * 100 >= level * 103))
    }
  }

  for span in spells.flat_map(spell => lined_up_with_overs(ride, spell, interval)) {
    found.append(made_of([span], ride, interval, low))
  }

  found.filter(effort => {
    around = spells_around(effort.span, spells)
    brisk_seconds = effort.seconds() + around.length() - effort.span.length()

    // A single weaker minute is little to go on, for a stretch that's not much like the interval.
    judged = if effort.is_on_target(interval) { sides } else { Sides { ..sides, near: sides.far } }
    brisk_seconds > interval.most_seconds()
      and effort.watts * 100 >= interval.watts() * (99 - tolerance)
      and effort.seconds() >= min(interval.least_seconds(), shortest_attempt)
      and judged.are_weaker(ride, effort.span, around)
  })
}

// What's too short to be a side, at either end of a spell, is the effort's own start or finish.
fn out_to_edges(take pieces: List<Span>, spell: Span, sides: Sides) -> List<Span> {
  if pieces.is_empty() { return pieces }
  last = pieces.size - 1
  if pieces[0].start - spell.start < sides.near { pieces[0].start = spell.start }
  if spell.end - pieces[last].end < sides.near { pieces[last].end = spell.end }
  pieces
}

// No level parts over-unders from riding that's as strong as their unders. So each surge in the
// spell is tried as the first over, with the plan's timing around it.
fn lined_up_with_overs(ride: Ride, spell: Span, interval: Interval) -> List<Span> {
  level = interval.watts()
  first_over = interval.steps.find_where(step => step.watts > level) else return []
  lead = interval.steps[..first_over].sum(step => step.seconds)
  bursts_within(ride, spell, level, level).filter_map(over => {
    start = over.start - lead
    spell.overlap(Span { start: max(start, 0), end: start + interval.seconds() })
  })
}

// From the start of the spell that `span` starts in, to the end of the one that it ends in.
fn spells_around(span: Span, spells: [Span]) -> Span {
  Span {
    start: spells[spells.partition_point(it => it.end <= span.start)].start,
    end: spells[spells.partition_point(it => it.end < span.end)].end,
  }
}
