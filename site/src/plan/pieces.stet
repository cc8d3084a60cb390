// Cuts a line of a plan into pieces, and reads the numbers and the units of time among them.

pub const digits = ascii_set("0123456789")
const number_parts = ascii_set("0123456789.:")
pub const letters = ascii_set("abcdefghijklmnopqrstuvwxyz")

const respellings = [
  ("×", "x"),
  ("–", "-"),
  ("’", "'"),
  ("′", "'"),
  ("”", "\""),
  ("\u{2033}", "\""),
  ("''", "\""),
  ("\u{a0}", " "),
  ("\u{202f}", " "),
  ("zone ", "z"),
  ("cool down", "cooldown"),
  ("cool-down", "cooldown"),

  // A long dash or a minus can join a range of power, as "to" does, but never one of times.
  ("—", " to "),
  ("−", " to "),
]

pub table seconds_in(unit: Str) -> F64? {
  "h" or "hr" or "hrs" or "hour" or "hours" => 3600.0
  "m" or "min" or "mins" or "minute" or "minutes" or "'" => 60.0
  "s" or "sec" or "secs" or "second" or "seconds" or "\"" => 1.0
  else                                      => none
}

pub fn pieces_before_note(line: Str) -> List<Text> {
  pieces_of(without_numbering(line.lower_ascii()).cut('#').0)
}

// Cuts a line of lower case into numbers, words and single marks, so that "4x5min" is four pieces.
pub fn pieces_of(line: Str) -> List<Text> {
  var text = Text(line)
  for (fancy, plain) in respellings { text = text.replace(fancy, plain) }

  var pieces = List<Text>()
  var at: Size = 0
  while at < text.size {
    end = end_of_piece(text.bytes, at)
    piece = text.bytes[at..end].utf8_lossy()

    // The hyphen in "5-min" joins nothing.
    if seconds_in(piece) is not none and pieces.last() == "-" { _ = pieces.pop() }
    follows_hours = pieces.last() == "h" and text[at - 1] == 'h' and piece.size == 2
    if not text[at].is_space() { pieces.push(piece) }

    // The 30 in "1h30" is minutes.
    if follows_hours and digits.has(text[at]) and text.get(end) is none | some(' ' | ',') {
      pieces.push("min")
    }

    at = end
  }

  pieces
}

// The 2 in "Interval 2 - 5min" or "Rep #2: 5min" is no time, and starts no range or note.
fn without_numbering(line: Str) -> Text {
  words = line.words().list().map(word => Text(word))
  var kept = List<Text>()
  for at, word in words {
    number = word.trim_prefix("#").trim_suffix(":")
    is_numbering = piece_at(words, at - 1) is "interval" | "rep" | "set" | "block" | "step"
      and number.parse_digits(10) is not none
      and (number != word or piece_at(words, at + 1) is "-" | "–" | "—")
    if not is_numbering { kept.push(word) }
  }

  kept.join(" ")
}

fn end_of_piece(text: [u8], start: Size) -> Size {
  is_fraction = text[start..] is ['.', '0'..='9', ..] and text[..start] is [] | [.., ' ' | '(']
  if digits.has(text[start]) or is_fraction { return text.skip(start, number_parts) }
  if not letters.has(text[start]) { return start + 1 }
  end = text.skip(start, letters)
  has_digit_in_name = text[start..end] == "z".bytes or text[start..end] == "vo".bytes
  if has_digit_in_name { text.skip(end, digits) } else { end }
}

// Reads 300, 1.5 or .5, or the seconds in 5:00.
pub fn number_in(piece: Str) -> F64? {
  if not digits.has(try piece.trim_prefix(".").get(0)) { return none }
  var number = 0.0
  for part in piece.trim_suffix(":").trim_suffix(".").split(':') {
    number = number * 60.0 + try part.to_float()
  }

  number
}

pub fn colons_in(number: Str) -> Size { number.trim_suffix(":").bytes.count(byte => byte == ':') }

pub fn piece_at(pieces: [Text], at: Int) -> Str { pieces.get(at) else "" }
