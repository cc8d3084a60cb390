// Reads a ride from text: a table with columns for time and power, or just a number a second.
import csv
import time
import ./ride { Reading, Ride }
import ./samples { Sample, Unreadable }

// Says where a table keeps what we need. With no column for time, each row is one second.
data Layout { power: Size, time: Size? = none, seconds_per_unit: F64 = 1.0 }

data Row { line: Size, cells: List<Text> }

pub fn read(text: Str) -> Ride {
  rows = rows_of(text.trim_prefix("\u{feff}").trim())
  for at, row in rows {
    if layout_named_by(row) is some(layout) { return read_rows(rows[at + 1..], layout) }
  }

  match rows.map(row => row.cells.size).max() else 1 {
    1 => read_rows(rows, Layout { power: 0 })
    2 => read_rows(rows, Layout { power: 1, time: 0 })
    else => fail Unreadable { message: "None of these columns is headed “watts” or “power”." }
  }
}

// Writes a ride in the plainest form that `read` takes.
pub fn write(ride: Ride) -> Text {
  var text = "seconds,watts"
  for second, reading in ride.readings {
    text.add(if reading is some(watts) { "\n{second},{watts}" } else { "\n{second}," })
  }

  text
}

fn rows_of(text: Str) -> List<Row> {
  // A list that's all on one line, such as a JSON array, is stood up as a column.
  if not text.has('\n') {
    list = text.trim_prefix("[").trim_suffix("]")
    cells = if list.has(',') { list.split(',').list() } else { list.words().list() }
    return cells.map(cell => Row { line: 1, cells: [cell.trim()] })
  }

  var reader = csv.reader_with_blank_lines(text, csv.guess_separator(text))
  var rows = List<Row>()
  while reader.next() catch error {
    fail Unreadable { message: "Line {error.line} isn't valid CSV." }
  } {
    rows.push(Row { line: reader.line, cells: reader.row.map(cell => Text(cell.trim())) })
  }

  rows
}

// Returns none unless the row is a header that names a column of power.
fn layout_named_by(row: Row) -> Layout? {
  if row.cells.any(cell => cell.to_float() is not none) { return none }
  names = row.cells.map(cell => plain_name(cell))
  power = try names.find_where(name => name is "watts" | "power" | "powerw" | "powerwatts" | "pwr")
  if names.find_where(name => name is "minutes" | "min" | "timemin") is some(at) {
    return Layout { power, time: at, seconds_per_unit: 60.0 }
  }

  Layout { power, time: names.find_where(name => is_name_for_time(name)) }
}

// Makes "Power (W)" and "power_w" the same.
fn plain_name(cell: Str) -> Text {
  cell.lower_ascii().bytes.filter(byte => byte is 'a'..='z').utf8_lossy()
}

fn is_name_for_time(name: Str) -> Bool {
  name is "t" | "s" | "datetime" or ["time", "sec", "elapsed"].any(start => name.starts_with(start))
}

fn read_rows(rows: [Row], layout: Layout) -> Ride {
  var found = List<Sample>()
  for row in rows {
    var time = F64(found.size)
    if layout.time is some(column) {
      if row.cells.all(cell => cell.is_empty()) { continue }
      seconds = seconds_in(row.cell(column)) else fail row.complaint(column, "a time")
      time = seconds * layout.seconds_per_unit
    }

    found.push(Sample { time, reading: row.reading(layout.power) })
  }

  samples.ride_from(found)
}

// A row may leave off its last cells.
fn Row.cell(self, column: Size) -> Str { @cells.get(column) else "" }

fn Row.reading(self, column: Size) -> Reading {
  cell = @cell(column)
  if cell.lower_ascii() is "" | "-" | "--" | "null" | "nan" | "na" | "n/a" | "none" { return none }
  samples.reading_of(number_in(cell) else fail @complaint(column, "a number of watts"))
}

fn Row.complaint(self, column: Size, wanted: Str) -> Unreadable {
  Unreadable { message: "Line {@line}: “{@cell(column).first_chars(20)}” isn't {wanted}." }
}

fn number_in(cell: Str) -> F64? {
  number = try cell.replace(",", ".").to_float()
  if number.is_finite() { number } else { none }
}

// Takes 75, 1:15, 0:01:15, or a date and a time of day.
fn seconds_in(cell: Str) -> F64? {
  if cell.size > 10 and cell[4] == '-' {
    stamp = cell.replace_first(" ", "T")
    moment = time.parse(stamp) else try time.parse("{stamp}Z")
    return F64(moment.ms()) / 1000.0
  }

  var seconds = 0.0
  for part in cell.split(':') { seconds = seconds * 60.0 + try number_in(part) }
  seconds
}
