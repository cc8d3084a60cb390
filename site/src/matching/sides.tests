import random { Rng }
import ../examples/rider { Leg }
import ../plan/parser
import ../review/review { Review }
import ../ride/ride { Ride }
import ../ride/span { Span }

// Three repeats, with a rest of `rest` seconds after each.
data Repeats { seconds: Int, watts: Int, rest: Int }

fn Repeats.review(self, ride: Ride) -> Review {
  Review(parser.parse("20min easy, 3 x {@seconds}s {@watts}W / {@rest}s easy", 280), ride)
}

fn any_repeats(edit rng: Rng, least_seconds: Int) -> Repeats {
  lengths = [10, 15, 30, 60, 119, 120, 180, 300, 480, 900, 1800].filter(it => it >= least_seconds)
  Repeats {
    seconds: lengths[rng.below(lengths.size)],
    watts: 213 + rng.below(if rng.chance(0.5) { 40 } else { 200 }),
    rest: lengths[rng.below(lengths.size)],
  }
}

test "any effort that's on target is found to the second, if each side is a tenth weaker" {
  var rng = random.new(each(0..1500))
  plan = any_repeats(edit rng, 10)
  off = plan.watts * (if plan.seconds < 120 { 10 } else { 5 }) / 100
  watts = plan.watts + rng.between(-off, off)
  weakest = if rng.chance(0.5) { 90 } else { 50 }
  var legs = List<Leg>(), truth = List<Span?>(), now = 0
  for rest in [1200, plan.rest, plan.rest] {
    seconds = plan.seconds + rng.between(-plan.seconds / 10, plan.seconds / 5)
    legs += [:steady(rest, watts * rng.between(weakest, 90) / 100), :steady(seconds, watts)]
    truth.push(Span { start: now + rest, end: now + rest + seconds })
    now += rest + seconds
  }

  review = plan.review(rider.smooth(legs + [:steady(3600, watts * 9 / 10)]))
  expect review.entries.map(it => it.performance()?.effort.span) == truth
  expect review.entries.all(it => it.verdicts() == [:on_target])
}

test "in a jagged ride too, long efforts stand out from riding that's a tenth weaker" {
  seed = each(0..300)
  var rng = random.new(seed)
  plan = any_repeats(edit rng, 300)
  watts = plan.watts * rng.between(98, 103) / 100
  around = watts * rng.between(80, 89) / 100
  is_ridden = List.filled_by(3, _ => rng.chance(0.75))
  legs = is_ridden.flat_map(it => [
    Leg.steady(plan.seconds, if it { watts } else { around }),
    :steady(plan.rest, around),
  ])

  ride = rider.jagged([Leg.steady(1200, around)] + legs + [:steady(5400, around)], seed)
  for entry in plan.review(ride).entries {
    expect entry.verdict() == if is_ridden[entry.position] { :on_target } else { :skipped }
    expect ((entry.span()?.start else 0) - entry.interval.due).abs() <= 90
  }
}

test "steady riding is no effort, at any power, whether it's smooth or jagged" {
  seed = each(0..300)
  var rng = random.new(seed)
  is_jagged = rng.chance(0.5)
  plan = any_repeats(edit rng, if is_jagged { 300 } else { 10 })
  legs = [Leg.steady(12_000, plan.watts * rng.between(65, 110) / 100)]
  ride = if is_jagged { rider.jagged(legs, seed) } else { rider.smooth(legs) }
  expect plan.review(ride).entries.all(it => it.performance() is none)
}

test "over-unders are found too, even if the riding around them is stronger than their unders" {
  (under, over) = each((258, 308), (252, 336), (238, 350))
  pair = each([Leg.steady(120, under), :steady(60, over)], [:steady(60, over), :steady(120, under)])
  around = (2 * under + over) / 3 * each(80..91) / 100
  steps = pair.map(leg => if leg is :steady(seconds, watts) { "{seconds}s {watts}W" } else { "" })
  plan = parser.parse("20min easy, 2 x (3 x ({steps.join(", ")}), 5min easy)", 280)
  set = List.filled(3, pair).flat_map(legs => legs) + [Leg.steady(300, around)]
  ride = rider.smooth([Leg.steady(1200, around)] + set + set + [:steady(1800, around)])
  expect Review(plan, ride).entries.map(it => (it.verdict(), it.span()?.start, it.span()?.end))
    == [(:on_target, 1200, 1740), (:on_target, 2040, 2580)]
}
