// Reads a ride from text: a table with columns for time and power, or just a list of numbers.
import ./cells { number_in, plain_name, words_in }
import ./ride { Ride }
import ./rows { Row, rows_of }
import ./samples { Recording, Sample, Spacing, Unreadable }
import ./times { filled_in, goes_backward, keeps_step, times_in }
import ./watts { WattsColumn, column_for_power }

// Says where a table keeps what we need. With no column for time, the rows are evenly spaced.
data Layout { power: Size, time: TimeColumn? = none, passes_over_a_clock: Bool = false }

// It has a time for each row that isn't blank. `may_be_a_clock` goes by how its cells look.
data TimeColumn { at: Size, times: List<F64?>, may_be_a_clock: Bool = false }

pub fn read(text: Str, spacing: Spacing = 1) -> Recording {
  rows = rows_of(text.trim_prefix("\u{feff}"))
  for at, row in rows {
    body = rows[at + 1..]
    layout = layout_named_by(row, body) else continue
    if row.cells.size == 1 {
      return Recording { ride: read_rows(body.map(it => it.as_one_cell()), layout, spacing) }
    }

    return Recording {
      ride: read_rows(body, layout, spacing),
      lacks_time: layout.time is none,
      is_by_timer: layout.time is some(column) and names_a_timer(row.cell(column.at)),
      passes_over_a_clock: layout.passes_over_a_clock,
    }
  }

  match rows.map(row => row.cells.size).max() else 1 {
    1 => Recording { ride: read_rows(rows, Layout { power: 0 }, spacing) }
    2 => Recording {
      ride: read_rows(rows, Layout { power: 1, time: TimeColumn(0, "", rows) }, spacing),
    }
    else => fail Unreadable { message: "None of these columns is headed “watts” or “power”." }
  }
}

// Writes a ride in the plainest form that `read` takes.
pub fn write(ride: Ride) -> Text {
  var text = "seconds,watts"
  for second, reading in ride.readings {
    text.add(if reading is some(watts) { "\n{second},{watts}" } else { "\n{second}," })
  }

  text
}

// Returns none unless the row is a header that names a column of power.
fn layout_named_by(row: Row, body: [Row]) -> Layout? {
  if row.cells.any(cell => cell.to_float() is not none) { return none }
  Layout(try column_for_power(row.cells), row.cells, body)
}

fn Layout.new(power: Size, headings: [Text], body: [Row]) -> Layout {
  // A column that has clock times in only some rows can't time the table alone.
  var usual = List<TimeColumn>(), others = List<TimeColumn>(), patchy = List<TimeColumn>()
  for at, heading in headings {
    if plain_name(heading) is "minutes" | "timemin" {
      usual.insert(0, TimeColumn(at, heading, body))
    } else if is_usual_for_time(heading) {
      usual.push(TimeColumn(at, heading, body))
    } else if has_clock_times(body, at) or is_named_for_time(heading, body, at) {
      others.push(TimeColumn(at, heading, body))
    } else if body.any(row => is_clock_time(row.cell(at))) {
      patchy.push(TimeColumn(at, heading, body))
    }
  }

  columns = usual + others
  first = columns.first_where(it => it.times.all(time => time is not none))
    else return Layout { power, time: columns.first(), passes_over_a_clock: not patchy.is_empty() }

  // A timer stops when the recording is paused, so a clock beside it has gaps that it lacks.
  var at = first.at, times = first.times.filter_map(it => it), passes_over_a_clock = false
  for other in (columns + patchy).filter(it => it.at != first.at) {
    is_in_step = keeps_step(other.times, times)
    if is_in_step {
      filled = filled_in(other.times, times)
      if length_of(filled) >= length_of(times) + 1.0 { (at, times) = (other.at, filled) }
    }

    // A pause can't be seen in the rows before a clock's first time, or after its last.
    is_usable = is_in_step and other.times is [some(_), .., some(_)]
    if other.may_be_a_clock and not is_usable { passes_over_a_clock = true }
  }

  Layout { power, time: TimeColumn { at, times: times.map(it => some(it)) }, passes_over_a_clock }
}

fn length_of(times: [F64]) -> F64 { times[times.size - 1] - times[0] }

// Unix time has been over this many seconds since 2001.
const least_unix_time = 1e9

fn TimeColumn.new(at: Size, heading: Str, body: [Row]) -> TimeColumn {
  cells = body.filter(row => not row.is_blank()).map(row => Text(row.cell(at)))
  number = first_number(body, at)
  unit = words_in(heading).filter_map(word => seconds_per(word)).last()
    else if number >= 1000.0 * least_unix_time { 0.001 } else { 1.0 }
  times = times_in(cells, if cells.any(cell => cell.has(':')) { 1.0 } else { unit })

  // A count that rises and falls, such as the time in a lap, is no clock.
  may_be_a_clock = number >= least_unix_time
    or cells.any(cell => is_clock_time(cell))
    or (cells.first() != cells.last() and not goes_backward(times))
  TimeColumn { at, times, may_be_a_clock }
}

fn first_number(rows: [Row], column: Size) -> F64 {
  number_in(rows.first_where(row => not row.cell(column).is_empty())?.cell(column) else "") else 0.0
}

fn is_named_for_time(heading: Str, rows: [Row], column: Size) -> Bool {
  words_in(heading).any(word => match word {
    "time" | "duration" => true
    "timestamp" | "clock" | "date" | "epoch" | "unix" =>
      first_number(rows, column) >= least_unix_time
    else => false
  })
}

fn is_usual_for_time(heading: Str) -> Bool {
  name = plain_name(heading)
  name is "t" | "s" | "datetime" | "min"
    or ["elapsed", "secs", "seconds"].any(start => name.starts_with(start))
    or (name.starts_with("time") and name != "timezone")
    or (words_in(heading).first() else "") is "sec" | "second"
}

fn names_a_timer(heading: Str) -> Bool {
  name = heading.lower_ascii()
  name.contains("moving") or name.contains("timer")
}

// A heading may give its unit, as in "Duration (min)".
table seconds_per(unit: Str) -> F64? {
  "ms" or "msec" or "msecs" or "millis" or "milliseconds" => 0.001
  "s" or "sec" or "secs" or "seconds"       => 1.0
  "min" or "mins" or "minute" or "minutes" or "timemin" => 60.0
  "h" or "hr" or "hrs" or "hour" or "hours" => 3600.0
  else                                      => none
}

fn has_clock_times(rows: [Row], column: Size) -> Bool {
  rows.all(row => row.is_blank() or is_clock_time(row.cell(column)))
}

const in_a_clock_time = ascii_set("0123456789:.,+-ZAPMapm")

// This allows more ways to write one than `times_in` does, so that a column of them is refused
// or warned of. A date has over four digits along with the hour.
fn is_clock_time(cell: Str) -> Bool {
  (lead, some(rest)) = cell.cut(':') else return false
  count = lead.bytes.count(byte => byte.is_digit())
  (count == lead.size > 0 or count > 4)
    and rest.bytes is ['0'..='5', '0'..='9', ..]
    and rest.cut(' ').0.bytes.all(byte => in_a_clock_time.has(byte))
}

fn read_rows(rows: [Row], layout: Layout, spacing: Spacing) -> Ride {
  watts = WattsColumn(layout.power, rows)
  var found = List<Sample>()
  for row in rows {
    var time = F64(found.size * spacing)
    if layout.time is some(column) {
      if row.is_blank() { continue }
      time = column.times[found.size] else fail row.complaint(column.at, "a time")
    }

    found.push(Sample { time, reading: watts.reading(row) })
  }

  if is_crowded(found) {
    fail Unreadable {
      message: "Over {most_in_a_second} rows fall in one second. Give the time in seconds, or its unit in the heading.",
    }
  }

  samples.ride_from(found, spacing)
}

// Minutes that are taken for seconds put 60 rows in each, and no bike computer records that fast.
const most_in_a_second = 55

fn is_crowded(found: [Sample]) -> Bool {
  for at in most_in_a_second..found.size {
    if 0.0 <= found[at].time - found[at - most_in_a_second].time < 1.0 { return true }
  }

  false
}
