// Reads what's in one cell of a table, for whichever column it's in.

// A comma is taken for a decimal point.
pub fn number_in(cell: Str) -> F64? {
  number = try cell.replace(",", ".").to_float()
  if number.is_finite() { number } else { none }
}

// Makes "Power (W)" and "power_w" the same.
pub fn plain_name(cell: Str) -> Text {
  cell.lower_ascii().bytes.filter(byte => byte is 'a'..='z').utf8_lossy()
}

// Makes "Ride time", "ride_time" and "rideTime" the same.
pub fn words_in(heading: Str) -> List<Text> {
  var spaced = ""
  for at, byte in heading.bytes {
    if at > 0 and byte is 'A'..='Z' and heading[at - 1] is 'a'..='z' { spaced.push(' ') }
    spaced.push(if byte is 'a'..='z' | 'A'..='Z' { byte } else { ' ' })
  }

  spaced.lower_ascii().words().list().map(word => Text(word))
}
