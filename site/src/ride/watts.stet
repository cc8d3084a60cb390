// Finds a table's column of power, and reads its watts.
import ./cells { number_in, plain_name }
import ./ride { Reading }
import ./rows { Row }
import ./samples { reading_of }

const digits = ascii_set("0123456789")

// A heading with a number in it, such as "Power 30", may be a rolling average, so it comes last.
pub fn column_for_power(headings: [Text]) -> Size? {
  columns = List.filled_by(headings.size, at => Size(at)).filter(at => {
    plain_name(headings[at]) is "watts" | "power" | "powerw" | "powerwatts" | "pwr"
      and not headings[at].has('%')
  })

  columns.min_by(at => headings[at].bytes.count(byte => byte.is_digit()))
}

// `thousands` is the mark that parts them in this column, if it has one.
pub type WattsColumn { at: Size, thousands: Text? }

pub fn WattsColumn.new(at: Size, rows: [Row]) -> WattsColumn {
  WattsColumn { at, thousands: thousands_mark(rows.map(row => Text(row.cell(at)))) }
}

pub fn WattsColumn.reading(self, row: Row) -> Reading {
  cell = row.cell(@at)
  if cell.lower_ascii() is "" | "-" | "--" | "null" | "nan" | "na" | "n/a" | "none" { return none }
  plain = if @thousands is some(mark) { cell.replace(mark, "") } else { Text(cell) }
  reading_of(number_in(plain) else fail row.complaint(@at, "a number of watts"))
}

// By itself, 1,050 could be about one watt. The rest of its column shows which it is.
fn thousands_mark(cells: [Text]) -> Text? {
  marks: List<Text> = [",", "."]
  marks.first_where(mark => {
    marked = cells.filter(cell => cell.contains(mark))
    not marked.is_empty() and marked.all(cell => has_thousands(cell, mark))
  })
}

fn has_thousands(cell: Str, mark: Str) -> Bool {
  (lead, some(rest)) = cell.cut_text(mark) else return false
  lead.bytes is ['1'..='9'] | ['1'..='9', '0'..='9'] and rest.bytes.skip(0, digits) == 3
}
