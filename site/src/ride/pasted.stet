// Reads a ride from text: a table with columns for time and power, or just a number a second.
import csv
import time
import ./ride { Reading, Ride }
import ./samples { Recording, Sample, Unreadable }

// Says where a table keeps what we need. With no column for time, each row is one second.
data Layout { power: Size, time: Size? = none, seconds_per_unit: F64 = 1.0 }

data Row { line: Size, cells: List<Text> }

pub fn read(text: Str) -> Recording {
  rows = rows_of(text.trim_prefix("\u{feff}"))
  for at, row in rows {
    body = rows[at + 1..]
    layout = layout_named_by(row, body) else continue
    lacks_time = layout.time is none and row.cells.size > 1
    return Recording { ride: read_rows(body, layout), lacks_time }
  }

  match rows.map(row => row.cells.size).max() else 1 {
    1 => Recording { ride: read_rows(rows, Layout { power: 0 }) }
    2 => Recording { ride: read_rows(rows, Layout { power: 1, time: 0 }) }
    else => fail Unreadable { message: "None of these columns is headed “watts” or “power”." }
  }
}

// Writes a ride in the plainest form that `read` takes.
pub fn write(ride: Ride) -> Text {
  var text = "seconds,watts"
  for second, reading in ride.readings {
    text.add(if reading is some(watts) { "\n{second},{watts}" } else { "\n{second}," })
  }

  text
}

fn rows_of(pasted: Str) -> List<Row> {
  text = pasted.trim()

  // A list that's all on one line, such as a JSON array, is stood up as a column.
  if not text.has('\n') {
    list = text.trim_prefix("[").trim_suffix("]")
    cells = if list.has(',') { list.split(',').list() } else { list.words().list() }
    return cells.map(cell => Row { line: 1, cells: [cell.trim()] })
  }

  // In a table from a spreadsheet, a tab at the start is a first column with no heading.
  separator = csv.guess_separator(text)
  var start = pasted.size - pasted.trim_start().size
  while separator == '\t' and start > 0 and pasted[start - 1] == '\t' { start -= 1 }

  var reader = csv.reader_with_blank_lines(pasted[start..].trim_end(), separator)
  var rows = List<Row>()
  while reader.next() catch error {
    fail Unreadable { message: "Line {error.line} isn't valid CSV." }
  } {
    rows.push(Row { line: reader.line, cells: reader.row.map(cell => Text(cell.trim())) })
  }

  rows
}

// Returns none unless the row is a header that names a column of power.
fn layout_named_by(row: Row, body: [Row]) -> Layout? {
  if row.cells.any(cell => cell.to_float() is not none) { return none }
  names = row.cells.map(cell => plain_name(cell))
  power = try names.find_where(name => name is "watts" | "power" | "powerw" | "powerwatts" | "pwr")
  time = column_for_time(row.cells, body) else return Layout { power }
  is_plain = body.all(it => not it.cell(time).has(':'))
  unit = if is_plain { seconds_per(words_in(row.cells[time]).last() else "") } else { 1.0 }
  Layout { power, time, seconds_per_unit: unit }
}

fn column_for_time(headings: [Text], body: [Row]) -> Size? {
  names = headings.map(cell => plain_name(cell))
  if names.find_where(name => name is "minutes" | "min" | "timemin") is some(at) { return at }
  if names.find_where(name => is_name_for_time(name)) is some(at) { return at }
  for column, heading in headings {
    if has_clock_times(body, column) or words_in(heading).any(word => word is "time" | "duration") {
      return column
    }
  }

  none
}

// Makes "Power (W)" and "power_w" the same.
fn plain_name(cell: Str) -> Text {
  cell.lower_ascii().bytes.filter(byte => byte is 'a'..='z').utf8_lossy()
}

fn is_name_for_time(name: Str) -> Bool {
  name is "t" | "s" | "datetime" or ["time", "sec", "elapsed"].any(start => name.starts_with(start))
}

// Makes "Ride time", "ride_time" and "rideTime" the same.
fn words_in(heading: Str) -> List<Text> {
  var spaced = ""
  for at, byte in heading.bytes {
    if at > 0 and byte is 'A'..='Z' and heading[at - 1] is 'a'..='z' { spaced.push(' ') }
    spaced.push(if byte is 'a'..='z' | 'A'..='Z' { byte } else { ' ' })
  }

  spaced.lower_ascii().words().list().map(word => Text(word))
}

// A heading may end with its unit, as in "Duration (min)".
table seconds_per(unit: Str) -> F64 {
  "ms" or "milliseconds"                    => 0.001
  "min" or "mins" or "minutes" or "timemin" => 60.0
  "h" or "hours"                            => 3600.0
  else                                      => 1.0
}

fn has_clock_times(rows: [Row], column: Size) -> Bool {
  rows.all(row => row.is_blank() or is_clock_time(row.cell(column)))
}

const in_a_clock_time = ascii_set("0123456789:.,+-ZAPMapm")

// This allows more ways to write one than `seconds_in` does, so that a column of them is refused
// and not passed over. A date has over four digits along with the hour.
fn is_clock_time(cell: Str) -> Bool {
  (lead, some(rest)) = cell.cut(':') else return false
  digits = lead.bytes.count(byte => byte.is_digit())
  (digits == lead.size > 0 or digits > 4)
    and rest.bytes is ['0'..='5', '0'..='9', ..]
    and rest.cut(' ').0.bytes.all(byte => in_a_clock_time.has(byte))
}

fn read_rows(rows: [Row], layout: Layout) -> Ride {
  var found = List<Sample>()
  for row in rows {
    var time = F64(found.size)
    if layout.time is some(column) {
      if row.is_blank() { continue }
      seconds = seconds_in(row.cell(column)) else fail row.complaint(column, "a time")
      time = seconds * layout.seconds_per_unit
    }

    found.push(Sample { time, reading: row.reading(layout.power) })
  }

  samples.ride_from(found)
}

fn Row.is_blank(self) -> Bool { @cells.all(cell => cell.is_empty()) }

// A row may leave off its last cells.
fn Row.cell(self, column: Size) -> Str { @cells.get(column) else "" }

fn Row.reading(self, column: Size) -> Reading {
  cell = @cell(column)
  if cell.lower_ascii() is "" | "-" | "--" | "null" | "nan" | "na" | "n/a" | "none" { return none }
  samples.reading_of(number_in(cell) else fail @complaint(column, "a number of watts"))
}

fn Row.complaint(self, column: Size, wanted: Str) -> Unreadable {
  Unreadable { message: "Line {@line}: “{@cell(column).first_chars(20)}” isn't {wanted}." }
}

fn number_in(cell: Str) -> F64? {
  number = try cell.replace(",", ".").to_float()
  if number.is_finite() { number } else { none }
}

// Takes 75, 1:15, 0:01:15, or a date and a time of day.
fn seconds_in(cell: Str) -> F64? {
  if cell.size > 10 and cell[4] == '-' {
    stamp = cell.replace_first(" ", "T")
    moment = time.parse(stamp) else try time.parse("{stamp}Z")
    return F64(moment.ms()) / 1000.0
  }

  var seconds = 0.0
  for part in cell.split(':') { seconds = seconds * 60.0 + try number_in(part) }
  seconds
}
