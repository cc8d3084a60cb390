import ../review/wording
import ../ride/span { Span }
import ../rides { by_hand, four_by_five, told, told_of }

const two_more = "3@140 5@310 3@140 5@310"
const long_wait = "15@160 2:30@310 4@0 2:30@310 {two_more} 15@150"

test "a hand match joins the halves of a repeat, and the skip after it comes to light" {
  expect told(four_by_five, long_wait)
    == ["Cut short 15:00", "Cut short 21:30", "On target 27:00", "On target 35:00"]

  review = by_hand(long_wait, [(1, "15:00", "24:20")])
  expect told_of(review)
    == ["Interrupted 15:00 by hand", "On target 27:00", "On target 35:00", "Skipped"]
  expect review.entries[0].span() == Span { start: 900, end: 1440 }
  expect review.entries[0].performance().map(it => (it.watts, it.percent())) == some((172, 100))
  expect review.entries[0].verdicts() == [:interrupted]
  expect wording.summary("Tuesday", review).lines()[..3] == [
    "Tuesday: 3 of 4 intervals ridden",
    "1. 5 min at 310 W: Interrupted. Stopped or eased off for 4:00, and averaged 310 W apart from that. Matched by hand.",
    "2. 5 min at 310 W: On target. Held 310 W for 5:00.",
  ]
}

test "the earlier intervals are fitted again, and timed by the hand match" {
  ride = "4@160 5@310 6@160 5@310 {two_more} 15@150"
  expect told(four_by_five, ride)[0] == "On target 4:00"
  expect told_of(by_hand(ride, [(3, "31:00", "36:00")])) == [
    "On target 15:00",
    "On target 23:00",
    "On target 31:00 by hand",
    "Skipped",
    "Extra 4:00 to 9:00",
  ]
}

test "a later effort is timed from the hand match, and not from the start of the ride" {
  ride = "23@150 5@190 11@150 5@310 15@150"
  expect told_of(by_hand(ride, [(1, "23:00", "28:00")]))
    == ["Under target 23:00 by hand", "Skipped", "On target 39:00", "Skipped"]
  expect told(four_by_five, ride)[2] == "Skipped"
}

test "an interval between two hand matches gets only what lies between them" {
  two: List<(Size, Str, Str)> = [(1, "15:00", "24:20"), (3, "27:00", "32:00")]
  expect told_of(by_hand(long_wait, two))
    == ["Interrupted 15:00 by hand", "Skipped", "On target 27:00 by hand", "On target 35:00"]
  expect told_of(by_hand(long_wait, two + [(3, "35:00", "40:00")]))
    == ["Interrupted 15:00 by hand", "On target 27:00", "On target 35:00 by hand", "Skipped"]
}

test "what's left of an effort that a hand match overlaps is an extra" {
  expect told_of(by_hand("15@160 5@310 {two_more} 15@150", [(1, "15:00", "23:01")])) == [
    "Interrupted 15:00 by hand",
    "Skipped",
    "On target 31:00",
    "Skipped",
    "Extra 23:01 to 28:00",
  ]
}

test "a weak and late effort is the last interval if the coach says so" {
  ride = "15@160 5@310 {two_more} 25@150 3@310 15@150"
  ridden: List<Text> = ["On target 15:00", "On target 23:00", "On target 31:00"]
  expect told(four_by_five, ride) == ridden + ["Skipped", "Extra 1:01:00 to 1:04:00"]
  review = by_hand(ride, [(4, "1:01:00", "1:04:00")])
  expect told_of(review) == ridden + ["Cut short 1:01:00 by hand"]
  expect wording.remarks(review.entries[3]) == "Ended after 3:00 of 5:00. Matched by hand."
}

test "the rules for climbs count from a hand match, and never leave one out" {
  // The page finds no good effort here, since the hard riding goes on for too long to be one.
  steady = "5@160 4@260 6@160 25@310"
  expect told(four_by_five, steady)[0] == "Cut short 5:00"
  expect told_of(by_hand(steady, [(2, "23:00", "28:00")]))[0] == "Skipped"

  climb = "5@160 5@260 5@160 5@310 {two_more} 15@150"
  expect told_of(by_hand(climb, [(1, "5:00", "10:00")]))
    == ["Under target 5:00 by hand", "On target 15:00", "On target 23:00", "On target 31:00"]

  (wait, last) = each(("18", "Under target 38:00"), ("18:01", "Skipped"))
  late = "15@150 5@190 {wait}@150 5@240 15@150"
  expect told_of(by_hand(late, [(1, "15:00", "20:00")], "15min easy, 2 x 5min 310W / 3min easy"))
    == ["Under target 15:00 by hand", last]
}

test "the parts of a split repeat only take two places if both are matched by hand" {
  ride = "15@160 2:10@310 0:40@140 2:10@310 {two_more} 15@150"
  first: (Size, Str, Str) = (1, "15:00", "17:10")
  second: (Size, Str, Str) = (2, "17:50", "20:00")
  expect told_of(by_hand(ride, [first])) == [
    "Cut short 15:00 by hand",
    "On target 23:00",
    "On target 31:00",
    "Skipped",
    "Extra 17:50 to 20:00",
  ]
  expect told_of(by_hand(ride, [second])) == [
    "Skipped",
    "Cut short 17:50 by hand",
    "On target 23:00",
    "On target 31:00",
    "Extra 15:00 to 17:10",
  ]
  expect told_of(by_hand(ride, [first, second]))
    == ["Cut short 15:00 by hand", "Cut short 17:50 by hand", "On target 23:00", "On target 31:00"]
  expect by_hand(ride, [second, first]) == by_hand(ride, [first, second])
}

test "the page's own part is the one that's left out, even if it fits better" {
  workout = "15min easy, 5min 310W, 2min easy, 15s 700W, 2min easy, 5min 310W"
  ride = "15@160 3@310 0:50@100 0:15@700 0:50@100 4@310 15@150"
  expect told_of(by_hand(ride, [(1, "15:00", "18:00")], workout))
    == ["Cut short 15:00 by hand", "On target 18:50", "Skipped", "Extra 19:55 to 23:55"]
}
