// Turns a line of a plan into tokens, for the parser.
import ./counts { count_in_words }
import ./pieces { digits, letters, piece_at, pieces_before_note, pieces_of, seconds_in }
import ./ranges { range_at }
import ./tokens { Token, token_at }
import ./zones { is_no_zone, zone_named }

// Notes are left out, and so are words that mean nothing here, such as "seated".
pub fn tokens_of(line: Str) -> List<Token> {
  pieces = pieces_before_note(line)
  if count_in_words(pieces) is some(times) { return [:times(times)] }
  var tokens = List<Token>()
  var at: Size = 0
  while at < pieces.size {
    range = range_at(pieces, at)
    token = if range is some(it) { it.middle } else { token_at(pieces, at) }
    if token is some(it) { tokens.push(it) }
    at = (range?.last else at) + 1
  }

  with_count_in_front(without_asides(tokens))
}

// Brackets with no time in them, as in "5min (300W)", don't group anything.
fn without_asides(tokens: [Token]) -> List<Token> {
  var kept = List<Token>()
  for token in tokens {
    last = kept.find_last_where(it => it is :open | :duration(_))
    if token is :close and last is some(at) and kept[at] is :open {
      _ = kept.remove(at)
    } else {
      kept.push(token)
    }
  }

  kept
}

// A count at the end of a line repeats the bracket before it, or else the whole line. If that
// has a warm-up or a cool-down, the count is left where it is, for the parser to refuse.
fn with_count_in_front(take tokens: List<Token>) -> List<Token> {
  if tokens.last() is not some(:times(_)) or not tokens.any(it => it is :duration(_)) {
    return tokens
  }

  (body, count) = (tokens[..tokens.size - 1], tokens[tokens.size - 1])
  if start_of_last_bracket(body) is some(start) { return body[..start] + [count] + body[start..] }
  if body.any(it => it is :zone(:warm_up | :cool_down)) { return tokens }
  [count, :open] + body + [:close]
}

// Returns none unless the tokens end with a bracket.
fn start_of_last_bracket(tokens: [Token]) -> Size? {
  var depth = 0
  for at, token in reverse tokens {
    if token is :close { depth += 1 }
    if depth == 0 { return none }
    if token is :open { depth -= 1 }
    if depth == 0 { return at }
  }

  none
}

// Whether a line reads as a step, such as "ten minutes hard", but has no digits to time it by. The
// digit in a zone's name is no number.
pub fn is_step_in_words(line: Str) -> Bool {
  pieces = pieces_of(line.lower_ascii())
  var has_unit = false, has_zone = false
  for at, piece in pieces {
    if zone_named(piece) is not none {
      has_zone = has_zone or not is_no_zone(pieces, at)
    } else if piece.bytes.find_in(digits) is not none {
      return false
    } else if seconds_in(piece) is not none {
      // Neither the mark nor the letter in "one's" or "I'm" is a unit.
      follows_a_number = letters.has(piece[0]) and is_number_word(piece_at(pieces, at - 1))
      has_unit = has_unit or piece.size > 1 or follows_a_number
    }
  }

  has_unit and has_zone and pieces.any(it => is_number_word(it)) and pieces[0] != "#"
}

fn is_number_word(word: Str) -> Bool {
  word is "one" | "two" | "three" | "four" | "five" | "six" | "seven" | "eight" | "nine" | "ten"
    or word is "eleven" | "twelve" | "thirteen" | "fourteen" | "fifteen" | "sixteen" | "seventeen"
    or word is "eighteen" | "nineteen" | "twenty" | "thirty" | "forty" | "fifty" | "sixty"
    or word is "seventy" | "eighty" | "ninety"
}
