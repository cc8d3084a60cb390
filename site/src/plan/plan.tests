fn easy_step(seconds: Seconds) -> Step { Step { seconds, watts: 150, is_hard: false } }

fn hard_step(seconds: Seconds, watts: Target) -> Step { Step { seconds, watts, is_hard: true } }

test "hard steps that touch are one interval, and easy ones that touch are one rest" {
  steps = [
    easy_step(600), hard_step(120, 270), hard_step(60, 330), easy_step(60), easy_step(30),
    hard_step(30, 500), easy_step(9),
  ]
  intervals = Plan { ftp: 280, steps }.intervals()
  expect intervals.map(it => (it.due, it.rest_before, it.seconds(), it.watts()))
    == [(600, 600, 180, 290), (870, 90, 30, 500)]
  expect [0, 119, 120, 179, 999].map(at => intervals[0].watts_at(at)) == [270, 270, 330, 330, 330]
  expect intervals[0].lowest_watts() == 270
}
