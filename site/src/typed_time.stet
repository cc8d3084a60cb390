// Reads the times that are typed for the cursors and for a best effort, in any of a plan's
// spellings.
import ./plan/lines { tokens_of }

// Takes a time such as 12:30 or 5 min. A bare number is seconds.
pub fn read_seconds(text: Str) -> Size? {
  tokens = tokens_of(text)
  if tokens is [:bare(seconds)] { return Size.of(try seconds.round().to_int()) }
  durations = tokens.filter_map(token => match token {
    :duration(seconds) => some(seconds)
    :minutes_or_meters(minutes) => some(60.0 * minutes)
    else => none
  })

  if durations.is_empty() or durations.size < tokens.size { return none }
  Size.of(try durations.sum().round().to_int())
}
