// The things that a coach writes in a plan, such as times, targets and counts, and which of them
// one piece of a line is.
import ./pieces { colons_in, letters, number_in, piece_at, seconds_in }
import ./zones { Zone, is_no_zone, zone_named }

pub type Token =
  | duration(F64)
  | minutes_or_meters(F64)
  | watts(F64)
  | percent(F64)
  | zone(Zone)
  | range_of_zones(middle_percent: F64)
  | place  // As in "on rollers", which begins like a zone.
  | times(F64)
  | bare(F64)
  | other_measure  // Of how hard to ride, such as W/kg or a share of heart rate.
  | open
  | close
  | separator

// It's a word that describes a step, which may also stand in a label.
pub fn Token.is_word(self) -> Bool { self is :zone(_) | :range_of_zones(_) | :place }

// Returns none for a piece that means nothing by itself, such as a unit.
pub fn token_at(pieces: [Text], at: Size) -> Token? {
  if number_in(pieces[at]) is not none { return token_for_number(pieces, at) }
  if is_no_zone(pieces, at) { return none }
  if names_a_place(pieces, at) { :place } else { token_for_word(pieces[at]) }
}

// "On" is only a target if what follows is no word, or one that can go on from a target.
fn names_a_place(pieces: [Text], at: Size) -> Bool {
  next = piece_at(pieces, if piece_at(pieces, at + 1) == "-" { at + 2 } else { at + 1 })
  pieces[at] == "on"
    and letters.has(next.get(0) else ' ')
    and token_for_word(next) is none
    and next is not "and" | "at" | "for" | "followed" | "to" | "x" | "seated" | "standing"
}

fn token_for_word(word: Str) -> Token? {
  match word {
    "(" | "[" => :open
    ")" | "]" => :close
    "," | ";" | "/" | "+" | "then" | "with" => :separator
    else => :zone(try zone_named(word))
  }
}

// The pieces round a number say what it is. If it ends a range, `from` is the number at its start.
pub fn token_for_number(pieces: [Text], at: Size, from: F64? = none) -> Token? {
  (before, unit) = (piece_at(pieces, at - 1), piece_at(pieces, at + 1))
  own = try number_in(pieces[at])
  low = from else own
  number = (low + own) / 2.0

  // 1:30 is a minute and a half, and 1:30h is an hour and a half.
  colons = colons_in(pieces[at])
  if colons == 1 and seconds_in(unit) == some(3600.0) { return :duration(number * 60.0) }
  if colons > 0 { return :duration(number) }
  if unit == "m" and max(low, own) >= 100.0 { return :minutes_or_meters(number) }
  if seconds_in(unit) is some(seconds) { return :duration(number * seconds) }
  match unit {
    "w" | "watts" if piece_at(pieces, at + 3) == "kg" => :other_measure
    "%" if is_near_heart_rate(pieces, at) => :other_measure
    "w" | "watts" => :watts(number)
    "%" => :percent(number)
    "x" | "*" | "times" | "sets" | "reps" => :times(number)
    "rpm" | "bpm" => none
    "cadence" => :bare(number)
    _ if before is "@" | "at" => :watts(number)
    _ if follows_lone_x(pieces, at) => :times(number)
    else => :bare(number)
  }
}

fn is_near_heart_rate(pieces: [Text], at: Size) -> Bool {
  for near in at - 3..=at + 4 {
    word = piece_at(pieces, near)
    is_hours = number_in(piece_at(pieces, near - 1)) is not none
    if word is "hrmax" | "mhr" | "lthr" | "heart" or (word == "hr" and not is_hours) { return true }
  }

  false
}

pub fn follows_lone_x(pieces: [Text], at: Size) -> Bool {
  piece_at(pieces, at - 1) == "x" and number_in(piece_at(pieces, at - 2)) is none
}
