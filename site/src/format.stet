// Writes lengths of time.

// As a stopwatch shows it: 0:45, 5:00 or 1:02:03.
pub fn clock(seconds: Int) -> Text {
  (minutes, rest) = (seconds / 60, (seconds % 60).zero_pad(2))
  if minutes < 60 {
    "{minutes}:{rest}"
  } else {
    "{minutes / 60}:{(minutes % 60).zero_pad(2)}:{rest}"
  }
}

// As a coach says it: 45 s, 5 min or 2 h, and by the clock if it isn't a round number.
pub fn duration(seconds: Int) -> Text {
  if seconds < 60 { return "{seconds} s" }
  if seconds % 3600 == 0 { return "{seconds / 3600} h" }
  if seconds % 60 == 0 { "{seconds / 60} min" } else { clock(seconds) }
}

expect [0, 45, 300, 3599, 3723].map(clock) == ["0:00", "0:45", "5:00", "59:59", "1:02:03"]
expect [45, 60, 90, 5400, 7200].map(duration) == ["45 s", "1 min", "1:30", "90 min", "2 h"]
