// Splits a line of a plan into the things that a coach writes: times, targets and repeats.

pub type Token =
  | duration(F64)
  | minutes_or_meters(F64)
  | watts(F64)
  | percent(F64)
  | zone(Zone)
  | zones(percent: F64)  // A range of them, and its middle.
  | place                // As in "on rollers", which begins like a zone.
  | times(F64)
  | bare(F64)
  | other_measure  // Of how hard to ride, such as W/kg or a share of heart rate.
  | open
  | close
  | separator

// It's a word that describes a step, which may also stand in a label.
pub fn Token.is_word(self) -> Bool { self is :zone(_) | :zones(_) | :place }

// A word for how hard to ride, and the share of FTP that it stands for if no number is given.
pub table Zone | percent: Int {
  easy         | 55
  warm_up      | 55
  cool_down    | 55
  endurance    | 68
  tempo        | 83
  sweet_spot   | 90
  threshold    | 100
  hard         | 105
  on           | 105
  vo2          | 115
  anaerobic    | 135
  sprint       | 180
}

pub fn Zone.is_easy(self) -> Bool { self is :easy | :warm_up | :cool_down }

table zone_named(word: Str) -> Zone? {
  "easy" or "rest" or "recovery" or "recover" or "off" or "spin" or "z1" => :easy
  "cool"                          => :easy
  "warm" or "warmup" or "wu"      => :warm_up
  "cooldown" or "cd"              => :cool_down
  "endurance" or "z2"             => :endurance
  "tempo" or "z3"                 => :tempo
  "sweet" or "sweetspot" or "sst" => :sweet_spot
  "threshold" or "ftp" or "z4"    => :threshold
  "hard"                          => :hard
  "on"                            => :on
  "vo2" or "z5"                   => :vo2
  "anaerobic" or "z6"             => :anaerobic
  "sprint" or "sprints" or "z7"   => :sprint
  else                            => none
}

table seconds_in(unit: Str) -> F64? {
  "h" or "hr" or "hrs" or "hour" or "hours" => 3600.0
  "m" or "min" or "mins" or "minute" or "minutes" or "'" => 60.0
  "s" or "sec" or "secs" or "second" or "seconds" or "\"" => 1.0
  else                                      => none
}

fn is_number_word(word: Str) -> Bool {
  word is "one" | "two" | "three" | "four" | "five" | "six" | "seven" | "eight" | "nine" | "ten"
    or word is "eleven" | "twelve" | "thirteen" | "fourteen" | "fifteen" | "sixteen" | "seventeen"
    or word is "eighteen" | "nineteen" | "twenty" | "thirty" | "forty" | "fifty" | "sixty"
    or word is "seventy" | "eighty" | "ninety"
}

const digits = ascii_set("0123456789")
const number_parts = ascii_set("0123456789.:")
const letters = ascii_set("abcdefghijklmnopqrstuvwxyz")

const respellings = [
  ("×", "x"),
  ("–", "-"),
  ("’", "'"),
  ("′", "'"),
  ("”", "\""),
  ("\u{2033}", "\""),
  ("''", "\""),
  ("\u{a0}", " "),
  ("\u{202f}", " "),
  ("zone ", "z"),
  ("cool down", "cooldown"),
  ("cool-down", "cooldown"),

  // A long dash or a minus can join a range of power, as "to" does, but never one of times.
  ("—", " to "),
  ("−", " to "),
]

// Notes are left out, and so are words that mean nothing here, such as "seated".
pub fn tokens_of(line: Str) -> List<Token> {
  pieces = pieces_before_note(line)
  if count_in_words(pieces) is some(times) { return [:times(times)] }
  var tokens = List<Token>()
  var at: Size = 0
  while at < pieces.size {
    if range_of_zones(pieces, at) is some((middle, last)) {
      tokens.push(middle)
      at = last
    } else if number_in(pieces[at]) is none {
      if not is_no_zone(pieces, at) and token_for_word(pieces[at]) is some(token) {
        tokens.push(if names_a_place(pieces, at) { :place } else { token })
      }
    } else if range_of_power(pieces, at) is some((middle, last)) {
      tokens.push(middle)
      at = last
    } else if token_for_number(pieces, at) is some(token) {
      tokens.push(token)
    }

    at += 1
  }

  with_count_in_front(without_asides(tokens))
}

fn pieces_before_note(line: Str) -> List<Text> {
  pieces_of(without_numbering(line.lower_ascii()).cut('#').0)
}

// The 2 in a line that only says "Repeat 2", which may be a count or a heading.
pub fn number_of_repeat(line: Str) -> F64? {
  pieces = pieces_before_note(line)
  word = try pieces.find("repeat")
  if pieces[..word].any(it => number_in(it) is not none) { return none }
  count_in_words(pieces)
}

// Reads a line such as "4 rounds:" or "Repeat 4". With other words, as in "Week 3 repeats", it's
// likelier to be a title or a remark.
fn count_in_words(pieces: [Text]) -> F64? {
  said = pieces
    .filter(it => letters.has(it[0]) or digits.has(it[0]) or it is "%" | "'" | "\"")
    .filter(it => it is not "main" | "set" | "do" | "of" | "then")
  names_repeats = said.any(it => it is "rounds" | "repeat" | "repeats" | "repetitions")
  if said.size != 2 or not names_repeats or said.any(it => colons_in(it) > 0) { return none }
  number_in(said[0]) else try number_in(said[1])
}

// Whether a line reads as a step, such as "ten minutes hard", but has no digits to time it by. The
// digit in a zone's name is no number.
pub fn is_step_in_words(line: Str) -> Bool {
  pieces = pieces_of(line.lower_ascii())
  var has_unit = false, has_zone = false
  for at, piece in pieces {
    if zone_named(piece) is not none {
      has_zone = has_zone or not is_no_zone(pieces, at)
    } else if piece.bytes.find_in(digits) is not none {
      return false
    } else if seconds_in(piece) is not none {
      // Neither the mark nor the letter in "one's" or "I'm" is a unit.
      follows_a_number = letters.has(piece[0]) and is_number_word(piece_at(pieces, at - 1))
      has_unit = has_unit or piece.size > 1 or follows_a_number
    }
  }

  has_unit and has_zone and pieces.any(it => is_number_word(it)) and pieces[0] != "#"
}

// Brackets with no time in them, as in "5min (300W)", don't group anything.
fn without_asides(tokens: [Token]) -> List<Token> {
  var kept = List<Token>()
  for token in tokens {
    last = kept.find_last_where(it => it is :open | :duration(_))
    if token is :close and last is some(at) and kept[at] is :open {
      _ = kept.remove(at)
    } else {
      kept.push(token)
    }
  }

  kept
}

// A count at the end of a line repeats the bracket before it, or else the whole line. If that
// has a warm-up or a cool-down, the count is left where it is, for the parser to refuse.
fn with_count_in_front(take tokens: List<Token>) -> List<Token> {
  if tokens.last() is not some(:times(_)) or not tokens.any(it => it is :duration(_)) {
    return tokens
  }

  (body, count) = (tokens[..tokens.size - 1], tokens[tokens.size - 1])
  if start_of_last_bracket(body) is some(start) { return body[..start] + [count] + body[start..] }
  if body.any(it => it is :zone(:warm_up | :cool_down)) { return tokens }
  [count, :open] + body + [:close]
}

// Returns none unless the tokens end with a bracket.
fn start_of_last_bracket(tokens: [Token]) -> Size? {
  var depth = 0
  for at, token in reverse tokens {
    if token is :close { depth += 1 }
    if depth == 0 { return none }
    if token is :open { depth -= 1 }
    if depth == 0 { return at }
  }

  none
}

// Cuts a line of lower case into numbers, words and single marks, so that "4x5min" is four pieces.
fn pieces_of(line: Str) -> List<Text> {
  var text = Text(line)
  for (fancy, plain) in respellings { text = text.replace(fancy, plain) }

  var pieces = List<Text>()
  var at: Size = 0
  while at < text.size {
    end = end_of_piece(text.bytes, at)
    piece = text.bytes[at..end].utf8_lossy()

    // The hyphen in "5-min" joins nothing.
    if seconds_in(piece) is not none and pieces.last() == "-" { _ = pieces.pop() }
    follows_hours = pieces.last() == "h" and text[at - 1] == 'h' and piece.size == 2
    if not text[at].is_space() { pieces.push(piece) }

    // The 30 in "1h30" is minutes.
    if follows_hours and digits.has(text[at]) and text.get(end) is none | some(' ' | ',') {
      pieces.push("min")
    }

    at = end
  }

  pieces
}

// The 2 in "Interval 2 - 5min" or "Rep #2: 5min" is no time, and starts no range or note.
fn without_numbering(line: Str) -> Text {
  words = line.words().list().map(word => Text(word))
  var kept = List<Text>()
  for at, word in words {
    number = word.trim_prefix("#").trim_suffix(":")
    is_numbering = piece_at(words, at - 1) is "interval" | "rep" | "set" | "block" | "step"
      and number.parse_digits(10) is not none
      and (number != word or piece_at(words, at + 1) is "-" | "–" | "—")
    if not is_numbering { kept.push(word) }
  }

  kept.join(" ")
}

fn end_of_piece(text: [u8], start: Size) -> Size {
  is_fraction = text[start..] is ['.', '0'..='9', ..] and text[..start] is [] | [.., ' ' | '(']
  if digits.has(text[start]) or is_fraction { return text.skip(start, number_parts) }
  if not letters.has(text[start]) { return start + 1 }
  end = text.skip(start, letters)
  has_digit_in_name = text[start..end] == "z".bytes or text[start..end] == "vo".bytes
  if has_digit_in_name { text.skip(end, digits) } else { end }
}

// Reads 300, 1.5 or .5, or the seconds in 5:00.
fn number_in(piece: Str) -> F64? {
  if not digits.has(try piece.trim_prefix(".").get(0)) { return none }
  var number = 0.0
  for part in piece.trim_suffix(":").trim_suffix(".").split(':') {
    number = number * 60.0 + try part.to_float()
  }

  number
}

// As in "off the saddle" or "40% of FTP".
fn is_no_zone(pieces: [Text], at: Size) -> Bool {
  match pieces[at] {
    "on" | "off" => piece_at(pieces, at + 1) is "the" | "a" | "an" | "your"
    "ftp" | "threshold" =>
      piece_at(pieces, if piece_at(pieces, at - 1) == "of" { at - 2 } else { at - 1 }) == "%"
    else => false
  }
}

// "On" is only a target if what follows is no word, or one that can go on from a target.
fn names_a_place(pieces: [Text], at: Size) -> Bool {
  next = piece_at(pieces, if piece_at(pieces, at + 1) == "-" { at + 2 } else { at + 1 })
  pieces[at] == "on"
    and letters.has(next.get(0) else ' ')
    and token_for_word(next) is none
    and next is not "and" | "at" | "for" | "followed" | "to" | "x" | "seated" | "standing"
}

fn token_for_word(word: Str) -> Token? {
  match word {
    "(" | "[" => :open
    ")" | "]" => :close
    "," | ";" | "/" | "+" | "then" | "with" => :separator
    else => :zone(try zone_named(word))
  }
}

// Reads a range such as 290W-310W or 88 to 93% as its middle, and says where its second number is.
fn range_of_power(pieces: [Text], at: Size) -> (Token, Size)? {
  if pieces[at].has(':') or token_for_number(pieces, at) is some(:times(_)) { return none }
  var link: Size = at + 1
  while piece_at(pieces, link) is "w" | "watts" | "%" | "of" | "ftp" { link += 1 }
  if piece_at(pieces, link) is not "-" | "to" { return none }

  last = link + 1
  (low, high) = (try number_in(pieces[at]), try number_in(piece_at(pieces, last)))
  middle = (low + high) / 2.0

  // A lower number with no unit is likelier to be a cadence than the end of a range.
  match (piece_at(pieces, at + 1), try token_for_number(pieces, last)) {
    ("w" | "watts" | "-" | "to", :watts(_)) => (:watts(middle), last)
    ("%" | "-" | "to", :percent(_)) => (:percent(middle), last)
    ("w" | "watts", :bare(_)) if high >= low => (:watts(middle), last)
    ("%", :bare(_)) if high >= low => (:percent(middle), last)
    else => none
  }
}

// The same for Z4-Z5, Z4-5 or tempo to threshold.
fn range_of_zones(pieces: [Text], at: Size) -> (Token, Size)? {
  low = try end_of_a_range(pieces[at])
  link = if piece_at(pieces, at + 1) is "spot" | "max" { at + 2 } else { at + 1 }
  if is_no_zone(pieces, at) or piece_at(pieces, link) is not "-" | "to" { return none }

  last = link + 1
  word = try pieces.get(last)
  is_numbered = pieces[at].starts_with("z") and token_for_number(pieces, last) is some(:bare(_))
  high = try end_of_a_range(if is_numbered { "z{word}" } else { word })
  (:zones(F64(low.percent + high.percent) / 2.0), last)
}

// Words such as "easy", "hard" and "sprint" only describe a step, as in "tempo - sprint finish".
fn end_of_a_range(word: Str) -> Zone? {
  zone = try zone_named(word)
  if word.starts_with("z") or not (zone.is_easy() or zone is :hard | :on | :sprint) {
    zone
  } else {
    none
  }
}

// The pieces round a number say what it is. A range, such as 4-6min, is read as its middle.
fn token_for_number(pieces: [Text], at: Size) -> Token? {
  (before, unit) = (piece_at(pieces, at - 1), piece_at(pieces, at + 1))
  if starts_a_range(pieces, at) { return none }
  own = try number_in(pieces[at])
  low = if starts_a_range(pieces, at - 2) { try number_in(pieces[at - 2]) } else { own }
  number = (low + own) / 2.0

  // 1:30 is a minute and a half, and 1:30h is an hour and a half.
  colons = colons_in(pieces[at])
  if colons == 1 and seconds_in(unit) == some(3600.0) { return :duration(number * 60.0) }
  if colons > 0 { return :duration(number) }
  if unit == "m" and max(low, own) >= 100.0 { return :minutes_or_meters(number) }
  if seconds_in(unit) is some(seconds) { return :duration(number * seconds) }
  match unit {
    "w" | "watts" if piece_at(pieces, at + 3) == "kg" => :other_measure
    "%" if is_near_heart_rate(pieces, at) => :other_measure
    "w" | "watts" => :watts(number)
    "%" => :percent(number)
    "x" | "*" | "times" | "sets" | "reps" => :times(number)
    "rpm" | "bpm" => none
    "cadence" => :bare(number)
    _ if before is "@" | "at" => :watts(number)
    _ if follows_lone_x(pieces, at) => :times(number)
    else => :bare(number)
  }
}

// A dash only makes a range of two numbers of one kind. It doesn't in "4:00 - 300W", "x2 - 5min" or
// "@ 300 - 3min".
fn starts_a_range(pieces: [Text], at: Int) -> Bool {
  (before, low, high) = (piece_at(pieces, at - 1), piece_at(pieces, at), piece_at(pieces, at + 2))
  piece_at(pieces, at + 1) == "-"
    and number_in(low) is not none
    and number_in(high) is not none
    and (colons_in(low) > 0) == (colons_in(high) > 0)
    and not follows_lone_x(pieces, at)
    and not (before == "-" and number_in(piece_at(pieces, at - 2)) is not none)
    and not (before is "@" | "at" and seconds_in(piece_at(pieces, at + 3)) is not none)
}

fn is_near_heart_rate(pieces: [Text], at: Size) -> Bool {
  for near in at - 3..=at + 4 {
    word = piece_at(pieces, near)
    is_hours = number_in(piece_at(pieces, near - 1)) is not none
    if word is "hrmax" | "mhr" | "lthr" | "heart" or (word == "hr" and not is_hours) { return true }
  }

  false
}

fn follows_lone_x(pieces: [Text], at: Int) -> Bool {
  piece_at(pieces, at - 1) == "x" and number_in(piece_at(pieces, at - 2)) is none
}

fn colons_in(number: Str) -> Size { number.trim_suffix(":").bytes.count(byte => byte == ':') }

fn piece_at(pieces: [Text], at: Int) -> Str { pieces.get(at) else "" }

// Reads a time that's typed by itself, such as 12:30 or 5 min. A bare number is seconds.
pub fn read_seconds(text: Str) -> Size? {
  tokens = tokens_of(text)
  if tokens is [:bare(seconds)] { return Size.of(try seconds.round().to_int()) }
  durations = tokens.filter_map(token => match token {
    :duration(seconds) => some(seconds)
    :minutes_or_meters(minutes) => some(60.0 * minutes)
    else => none
  })

  if durations.is_empty() or durations.size < tokens.size { return none }
  Size.of(try durations.sum().round().to_int())
}
