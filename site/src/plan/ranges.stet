// Reads a range as its middle.
import ./pieces { colons_in, number_in, piece_at, seconds_in }
import ./tokens { Token, follows_lone_x, token_for_number }
import ./zones { Zone, is_no_zone, zone_named }

// `last` is where its last piece is. A range of cadence has no token.
pub data Range { middle: Token?, last: Size }

// The range that starts at this piece. There are three kinds, and the first that fits wins:
// 1. Zones, as in Z4-Z5, Z4-5 or tempo to threshold. Only this kind starts with a word.
// 2. Power, as in 290W-310W or 88 to 93%. Either end may have the unit, and "to" can join them.
// 3. Any two numbers with only a dash between them, as in 4-6min, 3-5 x or @ 290-310.
pub fn range_at(pieces: [Text], at: Size) -> Range? {
  low = number_in(pieces[at]) else return range_of_zones(pieces, at)
  if range_of_power(pieces, at) is some(range) { return range }
  if not starts_a_range_of_numbers(pieces, at) { return none }

  // Power wins too if it starts at the second number, and the first is then dropped.
  last = at + 2
  range_of_power(pieces, last)
    else Range { middle: token_for_number(pieces, last, from: low), last }
}

fn range_of_zones(pieces: [Text], at: Size) -> Range? {
  low = try zone_in_a_range(pieces[at])
  link = if piece_at(pieces, at + 1) is "spot" | "max" { at + 2 } else { at + 1 }
  if is_no_zone(pieces, at) or piece_at(pieces, link) is not "-" | "to" { return none }

  last = link + 1
  word = try pieces.get(last)
  is_numbered = pieces[at].starts_with("z") and far_end(pieces, last) is some(:bare(_))
  high = try zone_in_a_range(if is_numbered { "z{word}" } else { word })
  Range { middle: :range_of_zones(F64(low.percent + high.percent) / 2.0), last }
}

// Words such as "easy", "hard" and "sprint" only describe a step, as in "tempo - sprint finish".
fn zone_in_a_range(word: Str) -> Zone? {
  zone = try zone_named(word)
  if word.starts_with("z") or not (zone.is_easy() or zone is :hard | :on | :sprint) {
    zone
  } else {
    none
  }
}

fn range_of_power(pieces: [Text], at: Size) -> Range? {
  var link: Size = at + 1
  while piece_at(pieces, link) is "w" | "watts" | "%" | "of" | "ftp" { link += 1 }
  if piece_at(pieces, link) is not "-" | "to" { return none }
  if pieces[at].has(':') or token_for_number(pieces, at) is some(:times(_)) { return none }

  last = link + 1
  (low, high) = (try number_in(pieces[at]), try number_in(piece_at(pieces, last)))
  middle = (low + high) / 2.0

  // A lower number with no unit is likelier to be a cadence than the end of a range.
  token: Token = match (piece_at(pieces, at + 1), try far_end(pieces, last)) {
    ("w" | "watts" | "-" | "to", :watts(_)) => :watts(middle)
    ("%" | "-" | "to", :percent(_)) => :percent(middle)
    ("w" | "watts", :bare(_)) if high >= low => :watts(middle)
    ("%", :bare(_)) if high >= low => :percent(middle)
    else => return none
  }

  Range { middle: token, last }
}

// A number ends no range if it starts one of its own, as the 85 does in "300W - 85-95rpm".
fn far_end(pieces: [Text], at: Size) -> Token? {
  if starts_a_range_of_numbers(pieces, at) { none } else { token_for_number(pieces, at) }
}

// A dash only makes a range of two numbers of one kind. It doesn't in "4:00 - 300W", "x2 - 5min" or
// "@ 300 - 3min".
fn starts_a_range_of_numbers(pieces: [Text], at: Size) -> Bool {
  (before, low, high) = (piece_at(pieces, at - 1), piece_at(pieces, at), piece_at(pieces, at + 2))
  piece_at(pieces, at + 1) == "-"
    and number_in(low) is not none
    and number_in(high) is not none
    and (colons_in(low) > 0) == (colons_in(high) > 0)
    and not follows_lone_x(pieces, at)
    and not (before == "-" and number_in(piece_at(pieces, at - 2)) is not none)
    and not (before is "@" | "at" and seconds_in(piece_at(pieces, at + 3)) is not none)
}
