import ../examples/rider { Leg }
import ../rides { review_of, told, verdicts }

const tempo = "20min endurance, 3 x 15min 80% / 5min endurance"

test "tempo blocks are found inside an endurance ride" {
  legs = [Leg.steady(1200, 205)]
    + List.filled(3, [Leg.steady(900, 230), :steady(300, 205)]).flat_map(block => block)
    + [:steady(900, 205)]
  done = review_of(tempo, rider.smooth(legs)).entries.map(it => it.performance())
  expect done.map(it => (it?.effort.span.start, it?.effort.seconds(), it?.watts))
    == [(1200, 900, 230), (2400, 900, 230), (3600, 900, 230)]
  expect done.all(it => it?.verdicts == [:on_target])
  expect verdicts(review_of(tempo, rider.jagged(legs, each(0..20))))
    == [:on_target, :on_target, :on_target]
}

test "a tempo block that's left out of an endurance ride is skipped" {
  expect told(tempo, "20@205 15@230 25@205 15@230 20@205")
    == ["On target 20:00", "Skipped", "On target 1:00:00"]
}

test "a tempo block in an endurance ride gets its own result when it isn't on target" {
  expect told(tempo, "20@205 22@230 5@205 10@230 10@205 15@250 20@205")
    == ["Ran long 20:00", "Cut short 47:00", "Over target 1:07:00"]

  half = Leg.steady(450, 230)
  ride = rider.smooth([:steady(1200, 205), half, :stop(60), half, :steady(3600, 205)])
  expect verdicts(review_of(tempo, ride)) == [:interrupted, :skipped, :skipped]
}

test "a tempo block is found after a short lead-in, or a rest that's cut to a minute" {
  expect told(tempo, "16@150 4@205 15@230 1@205 15@230 5@205 15@230 3@205 20@150")
    == ["On target 20:00", "On target 36:00", "On target 56:00"]
}

test "steady riding is no effort, even at the target" {
  expect told(tempo, "95@{each(205, 224, 230)}") == ["Skipped", "Skipped", "Skipped"]
}

test "in a smooth trace, a rise of less than a tenth doesn't make an effort" {
  expect told(tempo, "20@207 15@230 60@207")[0] == "On target 20:00"
  expect told(tempo, "20@208 15@230 60@208")[0] == "Skipped"
}

test "coasting round corners doesn't cut steady riding into efforts" {
  legs = List.filled(8, [Leg.steady(900, 228), :stop(8)]).flat_map(stretch => stretch)
  expect verdicts(review_of(tempo, rider.smooth(legs))) == [:skipped, :skipped, :skipped]
}
