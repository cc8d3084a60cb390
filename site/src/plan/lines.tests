test "a line is read with or without spaces, and in any case" {
  wanted: List<Token> = [:times(4.0), :duration(300.0), :watts(300.0), :separator, :zone(:easy)]
  expect tokens_of(
    each("4x5min@300W/rest", "4 × 5:00 at 300, Easy", "4X 5’ 290–310 watts with off")
  ) == wanted
}

test "a zone's digit is no number, and cadence is left out" {
  expect tokens_of("- 1.5h Zone 2, 90-95rpm") == [:duration(5400.0), :zone(:endurance), :separator]
  expect tokens_of("(30\" VO2max 120%) 7")
    == [:open, :duration(30.0), :zone(:vo2), :percent(120.0), :close, :bare(7.0)]
}
