// The counts that are written in words, as in "4 rounds:", and the lines such as "Repeat 2" that
// only look like them.
import ./mistake { Mistake }
import ./pieces { colons_in, digits, letters, number_in, pieces_before_note }

// Reads a line such as "4 rounds:" or "Repeat 4". With other words, as in "Week 3 repeats", it's
// likelier to be a title or a remark.
pub fn count_in_words(pieces: [Text]) -> F64? {
  said = pieces
    .filter(it => letters.has(it[0]) or digits.has(it[0]) or it is "%" | "'" | "\"")
    .filter(it => it is not "main" | "set" | "do" | "of" | "then")
  names_repeats = said.any(it => it is "rounds" | "repeat" | "repeats" | "repetitions")
  if said.size != 2 or not names_repeats or said.any(it => colons_in(it) > 0) { return none }
  number_in(said[0]) else try number_in(said[1])
}

// Nobody writes "Repeat 1" for a count, so in a plan that has it, such lines only number the
// repeats. Returns their indexes, so that the parser never reads them as counts.
pub fn numbered_headings(lines: [Str]) -> Set<Size> {
  var headings = Set<Size>(), last = 0.0
  if not lines.any(line => number_of_repeat(line) == some(1.0)) { return headings }
  for index, line in lines {
    number = number_of_repeat(line) else continue
    if number != 1.0 and number != last + 1.0 {
      fail Mistake {
        line: index + 1,
        message: "Number the repeats in order, or write a count as in “4x”.",
      }
    }

    headings.add(index)
    last = number
  }

  headings
}

// The 2 in a line that only says "Repeat 2", which may be a count or a heading.
fn number_of_repeat(line: Str) -> F64? {
  pieces = pieces_before_note(line)
  word = try pieces.find("repeat")
  if pieces[..word].any(it => number_in(it) is not none) { return none }
  count_in_words(pieces)
}
