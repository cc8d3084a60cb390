// Reads a ride from text: a table with columns for time and power, or just a list of numbers.
import ./ride { Ride }
import ./rows { Row, rows_of }
import ./samples { Recording, Sample, Spacing, Unreadable }
import ./time_column { TimeColumn, Timing }
import ./watts { WattsColumn, column_for_power }

pub fn read(text: Str, spacing: Spacing = 1) -> Recording {
  rows = rows_of(text.trim_prefix("\u{feff}"))
  for at, row in rows {
    if row.cells.any(cell => cell.to_float() is not none) { continue }
    if column_for_power(row.cells) is some(power) {
      return read_table(row.cells, rows[at + 1..], power, spacing)
    }
  }

  // With no headings, one column is the power, and two are the time and the power.
  match rows.map(row => row.cells.size).max() else 1 {
    1 => Recording { ride: read_rows(rows, 0, none, spacing) }
    2 => Recording { ride: read_rows(rows, 1, TimeColumn(0, "", rows), spacing) }
    else => fail Unreadable { message: "None of these columns is headed “watts” or “power”." }
  }
}

// A single column under its heading is only a list, so it has nothing to warn of.
fn read_table(headings: [Text], body: [Row], power: Size, spacing: Spacing) -> Recording {
  timing = Timing(headings, body)
  if headings.size == 1 {
    return Recording {
      ride: read_rows(body.map(it => it.as_one_cell()), power, timing.column, spacing),
    }
  }

  Recording { ride: read_rows(body, power, timing.column, spacing), warnings: timing.warnings }
}

// Writes a ride in the plainest form that `read` takes.
pub fn write(ride: Ride) -> Text {
  var text = "seconds,watts"
  for second, reading in ride.readings {
    text.add(if reading is some(watts) { "\n{second},{watts}" } else { "\n{second}," })
  }

  text
}

// With no column for time, the rows are evenly spaced.
fn read_rows(rows: [Row], power: Size, timed_by: TimeColumn?, spacing: Spacing) -> Ride {
  watts = WattsColumn(power, rows)
  var found = List<Sample>()
  for row in rows {
    var time = F64(found.size * spacing)
    if timed_by is some(column) {
      if row.is_blank() { continue }
      time = column.times[found.size] else fail row.complaint(column.at, "a time")
    }

    found.push(Sample { time, reading: watts.reading(row) })
  }

  if is_crowded(found) {
    fail Unreadable {
      message: "Over {most_in_a_second} rows fall in one second. Give the time in seconds, or its unit in the heading.",
    }
  }

  samples.ride_from(found, spacing)
}

// Minutes that are taken for seconds put 60 rows in each, and no bike computer records that fast.
const most_in_a_second = 55

fn is_crowded(found: [Sample]) -> Bool {
  for at in most_in_a_second..found.size {
    if 0.0 <= found[at].time - found[at - most_in_a_second].time < 1.0 { return true }
  }

  false
}
