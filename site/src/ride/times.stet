// Reads a table's column of times, and holds one such column against another. A row whose cell
// can't be read has no time.
import time
import ./cells { number_in }

const day = 86_400.0

// A date such as 01/05/2026 can be read in two ways, so all that counts is when it changes.
data Stamp { date: Text = "", seconds: F64, is_time_of_day: Bool = false }

pub fn times_in(cells: [Text], seconds_per_unit: F64) -> List<F64?> {
  var times = List<F64?>(), last: Stamp? = none, midnights = 0.0
  for cell in cells {
    stamp = stamp_in(cell) else {
      times.push(none)
      continue
    }

    if last is some(before) and stamp.is_a_day_after(before) { midnights += 1.0 }
    times.push(stamp.seconds * seconds_per_unit + midnights * day)
    last = stamp
  }

  times
}

// A clock that's put back, or that goes from 12:59:59 to 1:00:00, loses less than half a day.
fn Stamp.is_a_day_after(self, before: Stamp) -> Bool {
  if not (@is_time_of_day and before.is_time_of_day) { return false }
  if @date.is_empty() { before.seconds - @seconds > day / 2.0 } else { @date != before.date }
}

// Takes 75, 1:15, 0:01:15, or a time of day, which may have a date before it and AM or PM after.
fn stamp_in(cell: Str) -> Stamp? {
  if cell.size > 10 and cell[4] == '-' {
    stamp = cell.replace_first(" ", "T")
    moment = time.parse(stamp) else try time.parse("{stamp}Z")
    return Stamp { seconds: F64(moment.ms()) / 1000.0 }
  }

  if cell.count(":") != 2 { return Stamp { seconds: try seconds_in(cell) } }
  written = cell.lower_ascii().replace("\u{202f}", " ")
  half = ["am", "pm"].find_where(it => written.ends_with(it))
  words = written.trim_suffix("am").trim_suffix("pm").words().list()
  date = words[..words.size - 1].join(" ")
  if not date.is_empty() and date.bytes.count(byte => byte.is_digit()) < 4 { return none }
  clock = try seconds_in(words[words.size - 1])
  seconds = if half is some(it) { clock.floor_mod(day / 2.0) + F64(it) * day / 2.0 } else { clock }
  Stamp { date, seconds, is_time_of_day: true }
}

fn seconds_in(cell: Str) -> F64? {
  var seconds = 0.0
  for part in cell.split(':') { seconds = seconds * 60.0 + try number_in(part) }
  seconds
}

pub fn goes_backward(times: [F64?]) -> Bool {
  known = times.filter_map(it => it)
  for at in 1..known.size {
    if known[at] < known[at - 1] { return true }
  }

  false
}

// Whether it never goes backward, and mostly gains what `base` does from one row to the next.
pub fn keeps_step(times: [F64?], base: [F64]) -> Bool {
  require times.size == base.size

  var in_step = 0
  for at in 1..times.size {
    step = (times[at] else continue) - (times[at - 1] else continue)
    if (step - (base[at] - base[at - 1])).abs() <= step / 2.0 { in_step += 1 }
  }

  in_step > 0 and 2 * in_step >= times.size and not goes_backward(times)
}

// Times the blank rows by `base`. Those next to a jump are spread out over it, since they could be
// on either side.
pub fn filled_in(times: [F64?], base: [F64]) -> List<F64> {
  require times.size == base.size and times.any(it => it is not none)

  var filled = List<F64>()
  for at, known in times {
    now = known else continue
    (first, before) = (filled.size, filled.last())
    pace = if before is some(then) and base[at] > base[first - 1] {
      (now - then) / (base[at] - base[first - 1])
    } else {
      1.0
    }

    for blank in first..at { filled.push(now - pace * (base[at] - base[blank])) }
    filled.push(now)
  }

  last = filled.size - 1
  filled + base[last + 1..].map(it => filled[last] + (it - base[last]))
}
