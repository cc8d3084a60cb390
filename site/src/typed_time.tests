test "a time by itself is read in any of a plan's spellings" {
  expect read_seconds(each("90", "1:30", "0:01:30", "1.5 min", "1m 30s")) == 90
  expect read_seconds(each("", "soon", "300W", "1 2")) is none
}

expect read_seconds("120m") == 7200
