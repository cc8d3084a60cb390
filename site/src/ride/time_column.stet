// Chooses the column that times a table's rows, and says whether pauses may still be hidden.
import ./cells { number_in, plain_name, words_in }
import ./rows { Row }
import ./samples { Warning }
import ./times { filled_in, goes_backward, keeps_step, times_in }

// Unix time has been over this many seconds since 2001.
const least_unix_time = 1e9

// With no column, the rows are evenly spaced.
pub data Timing { column: TimeColumn?, warnings: List<Warning> = [] }

// It has an item for each row that isn't blank, which is none if that row's cell can't be read.
pub data TimeColumn { at: Size, times: List<F64?> }

// How good a claim a column has to time the table, best first. One that's `patchy` has clock times
// in only some rows, so it can't do that alone.
type Rank = minutes | usual | likely | patchy

data Candidate { column: TimeColumn, rank: Rank, may_be_a_clock: Bool }

// The best column so far, which has a time for every row.
data Timeline { at: Size, times: List<F64> }

pub fn Timing.new(headings: [Text], body: [Row]) -> Timing {
  candidates = candidates_in(headings, body)
  first = candidates.first_where(it => it.can_time_every_row()) else return failing_that(candidates)

  // Each of the others is held against the best so far.
  var best = Timeline { at: first.column.at, times: first.column.times.filter_map(it => it) }
  var has_unused_clock = false
  for other in candidates {
    if other.column.at == first.column.at { continue }
    is_in_step = keeps_step(other.column.times, best.times)
    if is_in_step { best.give_way_if_longer(other.column) }
    if other.may_hide_a_pause(is_in_step) { has_unused_clock = true }
  }

  var warnings = List<Warning>()
  if names_a_timer(headings[best.at]) { warnings.push(:timer) }
  if has_unused_clock { warnings.push(:unused_clock) }
  Timing { column: TimeColumn { at: best.at, times: best.times.map(it => some(it)) }, warnings }
}

// No column can time every row. If one was meant to, the table is refused at its first bad cell.
fn failing_that(candidates: [Candidate]) -> Timing {
  best = candidates.first() else return Timing { column: none, warnings: [:no_time] }
  if best.rank == :patchy {
    return Timing { column: none, warnings: [:no_time, :unused_clock] }
  }

  Timing { column: best.column }
}

// They're in order of rank. Within one, the leftmost comes first, or the rightmost for minutes.
fn candidates_in(headings: [Text], body: [Row]) -> List<Candidate> {
  var candidates = List<Candidate>()
  for at, heading in headings {
    rank = rank_of(heading, body, at) else continue
    column = TimeColumn(at, heading, body)
    candidates.push(Candidate { rank, may_be_a_clock: looks_like_a_clock(column, body), column })
  }

  candidates.sort_by(it => (Int(it.rank), if it.rank == :minutes { -it.column.at } else { 0 }))
  candidates
}

fn rank_of(heading: Str, body: [Row], at: Size) -> Rank? {
  if plain_name(heading) is "minutes" | "timemin" { return :minutes }
  if is_usual_for_time(heading) { return :usual }
  if has_clock_times(body, at) or is_named_for_time(heading, body, at) { return :likely }
  if body.any(row => is_clock_time(row.cell(at))) { :patchy } else { none }
}

fn Candidate.can_time_every_row(self) -> Bool {
  @rank != :patchy and @column.times.all(time => time is not none)
}

// A pause can't be seen in the rows before a clock's first time, or after its last.
fn Candidate.may_hide_a_pause(self, is_in_step: Bool) -> Bool {
  @may_be_a_clock and not (is_in_step and @column.times is [some(_), .., some(_)])
}

// A timer stops when the recording is paused, so a clock beside it has gaps that it lacks.
fn Timeline.give_way_if_longer(edit self, other: TimeColumn) {
  times = filled_in(other.times, @times)
  if length_of(times) >= length_of(@times) + 1.0 { (@at, @times) = (other.at, times) }
}

fn length_of(times: [F64]) -> F64 { times[times.size - 1] - times[0] }

pub fn TimeColumn.new(at: Size, heading: Str, body: [Row]) -> TimeColumn {
  cells = body.filter(row => not row.is_blank()).map(row => Text(row.cell(at)))
  unit = words_in(heading).filter_map(word => seconds_per(word)).last()
    else if first_number(body, at) >= 1000.0 * least_unix_time { 0.001 } else { 1.0 }
  TimeColumn {
    at,
    times: times_in(cells, if cells.any(cell => cell.has(':')) { 1.0 } else { unit }),
  }
}

// A count that rises and falls, such as the time in a lap, is no clock.
fn looks_like_a_clock(column: TimeColumn, body: [Row]) -> Bool {
  first = body.first_where(row => not row.is_blank()) else return false
  last = body.last_where(row => not row.is_blank()) else return false
  first_number(body, column.at) >= least_unix_time
    or body.any(row => is_clock_time(row.cell(column.at)))
    or (first.cell(column.at) != last.cell(column.at) and not goes_backward(column.times))
}

fn first_number(rows: [Row], column: Size) -> F64 {
  number_in(rows.first_where(row => not row.cell(column).is_empty())?.cell(column) else "") else 0.0
}

fn is_usual_for_time(heading: Str) -> Bool {
  name = plain_name(heading)
  name is "t" | "s" | "datetime" | "min"
    or ["elapsed", "secs", "seconds"].any(start => name.starts_with(start))
    or (name.starts_with("time") and name != "timezone")
    or (words_in(heading).first() else "") is "sec" | "second"
}

fn is_named_for_time(heading: Str, rows: [Row], column: Size) -> Bool {
  words_in(heading).any(word => match word {
    "time" | "duration" => true
    "timestamp" | "clock" | "date" | "epoch" | "unix" =>
      first_number(rows, column) >= least_unix_time
    else => false
  })
}

fn names_a_timer(heading: Str) -> Bool {
  name = heading.lower_ascii()
  name.contains("moving") or name.contains("timer")
}

// A heading may give its unit, as in "Duration (min)".
table seconds_per(unit: Str) -> F64? {
  "ms" or "msec" or "msecs" or "millis" or "milliseconds" => 0.001
  "s" or "sec" or "secs" or "seconds"       => 1.0
  "min" or "mins" or "minute" or "minutes" or "timemin" => 60.0
  "h" or "hr" or "hrs" or "hour" or "hours" => 3600.0
  else                                      => none
}

fn has_clock_times(rows: [Row], column: Size) -> Bool {
  rows.all(row => row.is_blank() or is_clock_time(row.cell(column)))
}

const in_a_clock_time = ascii_set("0123456789:.,+-ZAPMapm")

// This allows more ways to write one than `times_in` does, so that a column of them is refused
// or warned of. A date has over four digits along with the hour.
fn is_clock_time(cell: Str) -> Bool {
  (lead, some(rest)) = cell.cut(':') else return false
  count = lead.bytes.count(byte => byte.is_digit())
  (count == lead.size > 0 or count > 4)
    and rest.bytes is ['0'..='5', '0'..='9', ..]
    and rest.cut(' ').0.bytes.all(byte => in_a_clock_time.has(byte))
}
