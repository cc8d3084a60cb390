// Made-up workouts to look at, each with the things that go wrong on a real road.
import ../workout { Workout }
import ./rider { Leg }

pub table Example | title: Str {
  five_minutes    | "Five hard minutes, six times over"
  thirty_thirties | "Three sets of 30/30s"
  over_unders     | "Over-unders and sprints"
}

pub fn Example.workout(self) -> Workout {
  (plan, legs) = match self {
    :five_minutes => (five_minutes_plan, five_minutes_ride())
    :thirty_thirties => (thirty_thirties_plan, thirty_thirties_ride())
    :over_unders => (over_unders_plan, over_unders_ride())
  }

  Workout("# {@title}\n{plan}", 280, rider.jagged(legs, seed: 7)) catch _ {
    panic("an example's plan is valid")
  }
}

const five_minutes_plan = "20min warm-up\n6 x 5min @ 310W / 4min easy\n30min endurance"

fn five_minutes_ride() -> List<Leg> {
  [
    :ramp(360, 110, 170), :open_road(420, 170), :stop(45), :open_road(555, 175),
    :steady(302, 314), :open_road(255, 140),
    :steady(170, 312), :stop(50), :steady(135, 316), :open_road(290, 140),
    :steady(298, 309), :open_road(810, 145),
    :ramp(300, 338, 258), :open_road(330, 130),
    :ramp(175, 318, 300), :open_road(500, 135),
    :gap(330), :open_road(700, 175), :steady(110, 290), :open_road(420, 170), :stop(60),
    :open_road(345, 165), :ramp(240, 160, 100),
  ]
}

const thirty_thirties_plan =
  "15min warm-up\n3 x (8 x 30s @ 130% / 30s easy, 5min easy)\n10min cool-down"

fn thirty_thirties_ride() -> List<Leg> {
  [Leg.ramp(400, 110, 180), :open_road(560, 175)]
    + thirties([372, 368, 365, 370, 362, 366, 360, 364])
    + [:open_road(340, 140)]
    + thirties([368, 362, 360, 140, 366, 358, 355, 350])
    + [:open_road(150, 135), :stop(70), :open_road(175, 140)]
    + thirties([360, 352, 340, 322, 312, 300])
    + [:open_road(900, 140)]
}

fn thirties(powers: List<Int>) -> List<Leg> {
  powers.flat_map(watts => [Leg.steady(30, watts), :steady(30, 135)])
}

const over_unders_plan = """
  15min warm-up

  Main set 3x
  3 x (2min @ 92%, 1min @ 110%)
  5min easy

  4 x 15s @ 650W / 3min easy
  10min cool-down
  """

fn over_unders_ride() -> List<Leg> {
  [Leg.ramp(420, 110, 175), :open_road(600, 170)]
    + over_under(260, 310)
    + over_under(258, 312)
    + over_under(259, 306)
    + [:open_road(320, 140)]
    + over_under(257, 308)
    + [:steady(40, 258), :gap(45), :steady(35, 258), :steady(60, 305)]
    + over_under(255, 304)
    + [:open_road(420, 135)]
    + over_under(260, 306)
    + over_under(246, 280)
    + over_under(230, 250)
    + [:open_road(400, 140)]
    + [:steady(15, 760), :open_road(190, 130), :steady(15, 665), :open_road(170, 130)]
    + [:gap(60), :open_road(160, 130), :steady(15, 630), :open_road(700, 140)]
}

fn over_under(under: Int, over: Int) -> List<Leg> { [:steady(120, under), :steady(60, over)] }
