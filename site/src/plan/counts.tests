import random
import ./parser { outline, parse, steps }

test "a count in words on a line of its own repeats the lines below" {
  count = each("4 rounds:", "4 repeats", "Repeat 4")
  expect outline("15min warm-up\n{count}\n5min 310W\n3min easy") == (4, 47 * 60)
}

test "however a line says nothing but a count, the plan is read as it is with 3x" {
  word = each("rounds", "Repeats", "REPEAT", "repetitions")
  count = each("3 {word}", "{word}: 3", "Main set - 3 {word} of", "Do 3 {word}", "Repeat 3")
  line = each("{count}", "{count}:", "- {count}  # hard ones")
  (before, after) = (each("", "10min warm-up\n", "2x\n1min on\n1min off\n"), each("\n", "\n\n"))
  set = "5min 300W\n3min easy{after}90s cool-down"
  expect steps("{before}{line}\n{set}") == steps("{before}3x\n{set}")
}

test "a title or a remark that mentions repeats is no count" {
  remark = each("Week 3 repeats", "Hill repeats 4", "Try to finish all 4 rounds", "Round 2")
  expect steps("{remark}\n1min on\n{remark}\n1min off") == "60@210* 60@110"
}

test "numbered repeats are headings, and aren't multiplied" {
  (before, after) = (each("", "\n"), each("", ":"))
  repeats = [1, 2, 3].map(it => "{before}Repeat {it}{after}\n5min {300 + 10 * it}W\n3min easy")
  expect outline("15min warm-up\n{repeats.join("\n")}") == (3, 39 * 60)
}

test "a plan with no “Repeat 1” still counts by its other numbers" {
  plan = "15min warm-up\nRepeat 4\n5min 310W\n3min easy\n\nRepeat 2\n1min 400W\n2min easy"
  expect outline(plan) == (6, 53 * 60)
}

test "however repeats are numbered, in any number of sets, the plan is as it is with no headings" {
  var rng = random.new(each(0..40))
  (before, after) = each(
    ("Repeat ", each("", ":", ".", "  # seated")),
    (each("REPEAT ", "- repeat ", "Repeat 0", "Repeat - ", "Repeat #", "Round ", "Rep "), ""),
    ("**Repeat ", "**"),
  )

  var plain = "Tuesday\n10min warm-up\n", headed = "Tuesday\n10min warm-up\n"
  for _ in 0..rng.between(1, 3) {
    count = ["", "", "2x\n", "3 rounds:\n", "Repeats: 2\n"][rng.below(5)]
    plain += "\n{count}"
    headed += "\n{count}"
    for number in 1..=rng.between(1, 6) {
      repeat = "{rng.between(1, 5)}min {rng.between(200, 300)}W\n2min easy\n"
      plain += repeat
      headed += "{before}{number}{after}\n{repeat}"
    }
  }

  expect parse(headed, 200) == parse(plain, 200)
}

test "beside “Repeat 1”, a number that doesn't follow on is refused, since it may be a count" {
  numbers = [each(1..=4), each(1..=4), each(1..=4)]
  plan = numbers.map(it => "Repeat {it}\n1min on\n1min off").join("\n")
  are_in_order = numbers is [1, 1, 1] | [1, 1, 2] | [1, 2, 1] | [1, 2, 3]
  if numbers.has(1) and not are_in_order {
    expect parse(plan, 200) fails Mistake { line: some(1 | 4 | 7), .. }
  } else {
    expect parse(plan, 200).intervals().size == if are_in_order { 3 } else { numbers.sum() }
  }
}
