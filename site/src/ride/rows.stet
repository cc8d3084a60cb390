// Splits pasted text into rows of cells.
import csv
import ./samples { Unreadable }

pub data Row { line: Size, cells: List<Text> }

pub fn rows_of(pasted: Str) -> List<Row> {
  text = pasted.trim()

  // A list that's all on one line, such as a JSON array, is stood up as a column.
  if not text.has('\n') {
    list = text.trim_prefix("[").trim_suffix("]")
    cells = if list.has('\t') {
      list.split('\t').list()
    } else if list.has(',') {
      list.split(',').list()
    } else {
      list.words().list()
    }

    return cells.map(cell => Row { line: 1, cells: [cell.trim()] })
  }

  // In a table from a spreadsheet, a tab at the start is a first column with no heading.
  separator = csv.guess_separator(text)
  var start = pasted.size - pasted.trim_start().size
  while separator == '\t' and start > 0 and pasted[start - 1] == '\t' { start -= 1 }

  var reader = csv.reader_with_blank_lines(pasted[start..].trim_end(), separator)
  var rows = List<Row>()
  while reader.next() catch error {
    fail Unreadable { message: "Line {error.line} isn't valid CSV." }
  } {
    rows.push(Row { line: reader.line, cells: reader.row.map(cell => Text(cell.trim())) })
  }

  rows
}

pub fn Row.is_blank(self) -> Bool { @cells.all(cell => cell.is_empty()) }

// A row may leave off its last cells.
pub fn Row.cell(self, column: Size) -> Str { @cells.get(column) else "" }

// Under a single heading, a comma is part of the number.
pub fn Row.as_one_cell(self) -> Row {
  Row { line: @line, cells: [@cells.filter(cell => not cell.is_empty()).join(",")] }
}

pub fn Row.complaint(self, column: Size, wanted: Str) -> Unreadable {
  Unreadable { message: "Line {@line}: “{@cell(column).first_chars(20)}” isn't {wanted}." }
}
