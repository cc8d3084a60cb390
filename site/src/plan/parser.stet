// Reads a plan as a coach writes it, such as "15min warm-up, 4 x 5min @ 300W / 3min easy".
import ../ride/ride { max_seconds }
import ./counts { numbered_headings }
import ./lines { is_step_in_words, tokens_of }
import ./mistake { Mistake }
import ./plan { Ftp, Plan, Seconds, Step, Target }
import ./tokens { Token }
import ./zones { Zone }

// A step is an effort from this share of FTP up, which is where the tempo zone begins.
const effort_percent = 76

// A step can't be called easy from this share of FTP up, unless it's a warm-up or a cool-down.
const never_easy_percent = 90.0

// These keep the matching quick. The longest common workouts have about 60 efforts.
pub const max_intervals = 100
const max_steps = 1000
const max_nesting = 8

// A line that's only a count, such as "Main set 4x", repeats the lines up to the next blank one or
// the cool-down.
data Block { line: Size, times: F64, steps: List<Step> = [] }

pub fn parse(text: Str, ftp: Ftp) -> Plan {
  var plan = Plan { ftp, steps: [] }
  var block: Block? = none
  headings = numbered_headings(text.lines())
  for index, written in text.lines() + [""] {
    if headings.has(index) { continue }
    if is_step_in_words(written) {
      fail Mistake {
        line: index + 1,
        message: "Write the time in digits, or begin the line with # if it's only a note.",
      }
    }

    tokens = tokens_of(written)
    count = count_alone(tokens)
    is_step = has_units(tokens)
      or (lacks_a_unit(tokens) and (block is not none or not plan.steps.is_empty()))
    cools_down = tokens.has(:zone(:cool_down)) and (is_step or written.words().list().size <= 2)
    if (written.is_blank() or count is not none or cools_down) and block.take() is some(ended) {
      if cools_down and tokens.has(:separator) and tokens.count(it => it is :duration(_)) > 1 {
        fail Mistake { line: index + 1, message: "Put a blank line where the repeats end." }
      }

      plan.steps.append(repeated(ended.steps, ended.times, ended.line))
    }

    if count is some(times) {
      block = Block { line: index + 1, times }
    } else if is_step {
      var line = Line { number: index + 1, tokens, ftp }
      if edit block is some(open) {
        open.steps.append(line.read())
      } else {
        plan.steps.append(line.read())
      }
    } else if plan.title.is_empty() and plan.steps.is_empty() {
      plan.title = written.trim().trim_prefix("#").trim()
    }
  }

  check_whole(plan)
  plan
}

fn has_units(tokens: [Token]) -> Bool {
  tokens.any(
    token => token is :duration(_)
      | :minutes_or_meters(_)
      | :times(_)
      | :watts(_)
      | :percent(_)
      | :other_measure
  )
}

// Above the steps, "Week 3 threshold" is a heading. Among them, "20mn tempo" is a mistake.
fn lacks_a_unit(tokens: [Token]) -> Bool {
  tokens.any(token => token is :bare(_)) and tokens.any(token => token.is_word())
}

fn has_hard(steps: [Step]) -> Bool { steps.any(step => step.is_hard) }

fn count_alone(tokens: [Token]) -> F64? {
  numbers = tokens.filter(token => not token.is_word() and token is not :separator)
  [:times(times)] = numbers else return none
  times
}

fn check_whole(plan: Plan) {
  message = if plan.steps.is_empty() {
    "Write the workout, as in “4 x 5min @ 300W / 3min easy”."
  } else if plan.seconds() > max_seconds {
    "This plan is over 24 hours long."
  } else if plan.intervals().is_empty() {
    least = (plan.ftp * effort_percent).ceil_div(100)
    "No step is hard enough to look for. At this FTP, an effort is {least} W or more."
  } else if plan.intervals().size > max_intervals {
    "This plan has over {max_intervals} efforts."
  } else {
    return
  }

  fail Mistake { line: none, message }
}

fn repeated(steps: [Step], times: F64, line: Size) -> List<Step> {
  message = if steps.is_empty() {
    "Say what to repeat."
  } else if times < 1.0 or times != times.floor() {
    "Repeat it a whole number of times."
  } else if times * F64(steps.size) > F64(max_steps) {
    "That's too many repeats."
  } else if times > 1.0 and steps.size == 1 and steps[0].is_hard {
    "Say how long the rest is, as in “4 x 5min hard / 3min easy”."
  } else if times > 1.0 and steps.size == 1 {
    "This only repeats one easy step. Put the count before the whole set."
  } else {
    return List.filled(times.to_int_clamped(1, max_steps), steps).flat_map(again => again)
  }

  fail Mistake { line, message }
}

data Line { number: Size, tokens: List<Token>, ftp: Ftp, at: Size = 0, depth: Size = 0 }

fn Line.next(self) -> Token? { @tokens.get(@at) }

fn Line.mistake(self, message: Str) -> Mistake { Mistake { line: @number, message } }

fn Line.read(edit self) -> List<Step> {
  steps = @sequence(ends_at_rest: false)
  if @next() is not none { fail @mistake("This “)” has no “(” before it.") }
  steps
}

// A repeat without brackets ends with its rest, and never takes in a cool-down. If it began with
// its rest, there's no telling whether another is part of it.
fn Line.sequence(edit self, ends_at_rest: Bool = false) -> List<Step> fails Mistake {
  if @depth == max_nesting { fail @mistake("These repeats are nested too deeply.") }
  @depth += 1
  var steps = List<Step>()
  while @next() is some(token) and token is not :close {
    if token is :separator {
      @at += 1
      continue
    }

    start = @at
    more = @group() else @step_alone()
    if ends_at_rest and @tokens[start..@at].has(:zone(:cool_down)) {
      @at = start
      break
    }

    if ends_at_rest
        and has_hard(steps)
        and not steps[0].is_hard
        and more.any(it => not it.is_hard) {
      fail @mistake("Put brackets round what's repeated.")
    }

    steps.append(more)
    if ends_at_rest and not more.is_empty() and not has_hard(more) and has_hard(steps) { break }
  }

  @depth -= 1
  steps
}

// Reads a repeat or a bracket, if that's what comes next. Any words before it are only a label.
fn Line.group(edit self) -> List<Step>? fails Mistake {
  start = @at + try @tokens[@at..].find_where(token => not token.is_word())
  match @tokens[start] {
    :times(times) => {
      @at = start + 1
      body = if @next() is some(:open) { @bracket() } else { @sequence(ends_at_rest: true) }
      repeated(body, times, @number)
    }
    :open => {
      @at = start
      body = @bracket()
      times = @count_at_end() else return body
      @at += 1
      repeated(body, times, @number)
    }
    else => none
  }
}

// A count that comes next, if nothing follows that it could be the count of.
fn Line.count_at_end(self) -> F64? {
  some(:times(times)) = @next() else return none
  if @tokens.get(@at + 1) is none | some(:separator | :close) { times } else { none }
}

fn Line.step_alone(edit self) -> List<Step> {
  step = @step() else return []
  if @count_at_end() is not none { fail @mistake("Put brackets round what's repeated.") }
  [step]
}

fn Line.bracket(edit self) -> List<Step> fails Mistake {
  @at += 1
  steps = @sequence()
  if @next() is none { fail @mistake("This “(” is never closed.") }
  @at += 1
  steps
}

// What has been said so far about one step.
data Wording {
  seconds: F64? = none,
  targets: List<F64> = [],
  zones: List<Zone> = [],
  range_of_zones: F64? = none,
}

// Returns none for a remark that has no numbers in it.
fn Line.step(edit self) -> Step? {
  var said = Wording {}
  while @next() is some(token) {
    match token {
      :duration(seconds) if said.seconds is none => said.seconds = seconds
      :duration(seconds) if @continues_a_time(seconds) =>
        said.seconds = (said.seconds else 0.0) + seconds
      :watts(watts) => said.targets.push(watts)
      :percent(percent) => said.targets.push(F64(@ftp) * percent / 100.0)
      :zone(zone) => said.zones.push(zone)
      :range_of_zones(percent) => said.range_of_zones = percent
      :place => {}
      :bare(number) => fail @mistake("Give {number} a unit, such as min, s, W or %.")
      :minutes_or_meters(_) =>
        fail @mistake("This “m” could be meters. Give the step's time in min or s.")
      :other_measure => fail @mistake("Give the target in watts, or as a percentage of FTP.")
      else => break
    }

    @at += 1
  }

  if said.seconds is none and said.targets.is_empty() { return none }
  @step_from(said)
}

// The 30s in "1m30s" belongs to the time before it, and doesn't start another step.
fn Line.continues_a_time(self, seconds: F64) -> Bool {
  @tokens[@at - 1] is :duration(before)
    and [60.0, 3600.0].any(unit => seconds < unit and before.floor_mod(unit) == 0.0)
}

fn Line.step_from(self, said: Wording) -> Step {
  length = said.seconds else fail @mistake("Say how long to ride at that power.")
  seconds = Seconds.of(length.round().to_int_clamped())
    else fail @mistake("A step lasts from 1 second to 24 hours.")

  // "On" only says how hard if nothing else does, since it may be as in "on 6% grades".
  zone = said.zones.min_by(it => it == :on)
  percent = said.range_of_zones else zone.map(it => F64(it.percent))
  power = said.targets.last()
    else percent.map(it => F64(@ftp) * it / 100.0)
    else fail @mistake("Say how hard each step is, as in 300W, 105% or easy.")
  watts =
    Target.of(power.round().to_int_clamped()) else fail @mistake("A target is from 1 to 3000 W.")
  if said.zones.any(it => it.is_easy()) {
    if not said.zones.any(it => it is :warm_up | :cool_down)
        and said.targets.any(it => it >= F64(@ftp) * never_easy_percent / 100.0) {
      fail @mistake("This step is called easy, but its target is hard.")
    }

    return Step { seconds, watts, is_hard: false }
  }

  // A gradient or a cadence can look like a target, but seldom agrees with the rest of the step.
  if said.targets.any(other => (other - power).abs() > power / 10.0) {
    fail @mistake("This step has two targets. Put a note after “#”.")
  }

  is_called_hard = (percent else 0.0) >= F64(effort_percent)
    and (said.range_of_zones is not none or zone != some(:on))
  if is_called_hard and 2 * watts < @ftp {
    fail @mistake("This step is called hard, but its target is under half of FTP.")
  }

  Step { seconds, watts, is_hard: watts * 100 >= @ftp * effort_percent }
}
