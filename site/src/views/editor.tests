import test_tabs { BrowserTab, becomes_true, css }
import ../helpers { choose, enter, fill_in, lines_of, open_page, small_plan, small_ride, story }

with test_tabs

test "the dialog says what it has understood, and then the page shows it" {
  tab = open_page()
  fill_in(tab, small_plan, small_ride())
  expect tab.texts(css(".preview p"))
    == ["4 intervals in 13:00", "This ride is 13:50 long, with 0:30 missing."]
  tab.click("Match them up")
  expect tab.texts(css("h1")) == ["Tuesday"] and tab.count(css("dialog")) == 0
}

test "numbered repeats are counted once each, and a number that's out of order is pointed out" {
  tab = open_page()
  (last, said) = each(
    (3, "3 intervals in 39:00"),
    (4, "Line 8: Number the repeats in order, or write a count as in “4x”."),
  )

  repeats = [1, 2, last].map(it => "Repeat {it}\n5min 310W\n3min easy")
  fill_in(tab, "15min warm-up\n{repeats.join("\n")}", "")
  expect tab.texts(css(".plan-status p")) == [said]
}

test "a mistake is pointed out, and nothing can be matched until it's mended" {
  tab = open_page()
  fill_in(tab, "10min easy\n4x5 hard", "200\noops")
  expect tab.texts(css(".preview p"))
    == ["Line 2: Give 5 a unit, such as min, s, W or %.", "Line 2: “oops” isn't a number of watts."]
  tab.type("Plan", "5min hard")
  expect tab.is_disabled("Match them up")
  tab.type("Ride", "200")
  tab.type("FTP in watts", each("", "9"))
  expect tab.is_visible("Give the rider's FTP, from 50 to 700 watts.")
    and tab.is_disabled("Match them up")
  tab.type("FTP in watts", "200")
  tab.click("Match them up")
  expect tab.texts(css(".tally > *")) == ["0 of 1 interval ridden", "1 not reached"]
}

test "with the ride left blank, another plan is held against the same ride" {
  tab = open_page()
  fill_in(tab, "20min easy, 3 x 5min 310W / 4min easy", "")
  expect tab.is_visible("Left blank, the ride stays as it is: 2:00:00 long, with 5:30 missing.")
  tab.click("Match them up")
  expect tab.texts(css(".tally strong")) == ["3 of 3 intervals ridden"]
  expect tab.texts(css("h1")) == ["Workout Example"]
}

test "Escape keeps a draft, and Cancel throws it away" {
  tab = open_page()
  fill_in(tab, "5min hard", "200")
  tab.press("escape")
  tab.click("Paste plan and ride")
  expect (tab.value("Plan"), tab.value("Ride")) == ("5min hard", "200")
  tab.click("Cancel")
  tab.click("Paste plan and ride")
  expect tab.value("Plan").starts_with("# Five hard minutes") and tab.value("Ride") == ""
}

test "a draft outlasts a reload, unless it was canceled" {
  tab = open_page()
  fill_in(tab, "5min hard", "200")
  tab.reload()
  tab.click("Paste plan and ride")
  expect (tab.value("Plan"), tab.value("Ride")) == ("5min hard", "200")
  tab.click("Cancel")
  tab.reload()
  tab.click("Paste plan and ride")
  expect tab.value("Plan").starts_with("# Five hard minutes") and tab.value("Ride") == ""
}

test "a plan that she tried on an example's ride is still there after another example" {
  tab = open_page()
  fill_in(tab, "5min hard", "")
  tab.click("Match them up")
  tab.click("Examples")
  tab.click("Three sets of 30/30s")
  tab.click("Paste plan and ride")
  expect tab.value("Plan") == "5min hard"
}

test "a dialog that was only looked at follows the next example" {
  tab = open_page()
  tab.click("Paste plan and ride")
  tab.press("escape")
  tab.click("Examples")
  tab.click("Three sets of 30/30s")
  tab.click("Paste plan and ride")
  expect tab.value("Plan").starts_with("# Three sets")
}

test "a file can be chosen, or dropped on the page or the dialog" {
  set_time_limit(120s)
  tab = open_page()
  tab.add_file("ride.csv", "text/csv", small_ride())
  match each("page", "dialog", "button") {
    "page" => tab.drop_files(css("h1"), ["ride.csv"])
    "dialog" => {
      fill_in(tab, small_plan, "")
      tab.drop_files("Ride", ["ride.csv"])
    }
    else => {
      tab.click("Paste plan and ride")
      tab.type(css("input[type=file]"), "ride.csv")
    }
  }

  expect becomes_true(5s, () => tab.is_visible("This ride is 13:50 long, with 0:30 missing."))
  tab.click("Match them up")
  expect tab.texts(css(".summary dd")) == ["13:50", "180 W", "144 kJ", "0:30"]
}

test "a file that's no ride is refused, and removing it brings back what was typed" {
  tab = open_page()
  tab.add_file("empty.csv", "text/csv", "")
  fill_in(tab, "5min hard", "200")
  tab.drop_files("Ride", ["empty.csv"])
  expect becomes_true(5s, () => tab.is_visible("There are no power readings in this."))
  expect tab.is_disabled("Match them up")
  tab.click("Remove")
  expect (tab.value("Plan"), tab.value("Ride")) == ("5min hard", "200")
    and tab.is_enabled("Match them up")
}

test "the dialog says when a table has no column for time" {
  tab = open_page()
  rows = "90,300\n".repeat(360)
  if each(true, false) {
    fill_in(tab, "5min hard", "Cadence,Watts\n{rows}")
  } else {
    tab.add_file("ride.csv", "text/csv", "Cadence,Watts\n{rows}")
    fill_in(tab, "5min hard", "")
    tab.drop_files("Ride", ["ride.csv"])
  }

  expect becomes_true(
    5s,
    () => tab.texts(css(".ride-status p")) == [
      "This ride is 6:00 long, with nothing missing.",
      "No column for time was found, so each row counts as one second.",
    ],
  )
  expect tab.is_enabled("Match them up")
}

const timer_warning = "This time stops when the ride is paused, so gaps can't be seen."

test "the dialog warns of a table that's timed by a timer, and still takes it" {
  tab = open_page()
  (headings, is_timer) =
    each(("Moving time,Watts", true), ("timer_time,power", true), ("Time,Watts", false))
  rows = List.filled_by(360, second => "{second},300").join("\n")
  fill_in(tab, "5min hard", "{headings}\n{rows}")
  whole: List<Text> = ["This ride is 6:00 long, with nothing missing."]
  expect tab.texts(css(".ride-status p")) == if is_timer { whole + [timer_warning] } else { whole }
  expect tab.is_enabled("Match them up")
}

test "there's no warning of a timer if a clock beside it is used" {
  tab = open_page()
  rows = List.filled_by(360, second => "{second},{second + second / 180 * 120},300").join("\n")
  fill_in(tab, "5min hard", "Moving time,Elapsed,Watts\n{rows}")
  expect tab.texts(css(".ride-status p")) == ["This ride is 8:00 long, with 2:00 missing."]
}

test "the dialog warns of a clock that it can't use, and shows the pause in one that it can" {
  tab = open_page()
  is_usable = each(true, false)
  rows = List.filled_by(300, row => {
    now = row + row / 150 * 600
    seconds = if is_usable { ":{(now % 60).zero_pad(2)}" } else { "" }
    "{row},01/05/2026 10:{(now / 60).zero_pad(2)}{seconds},400"
  })

  fill_in(tab, "5min hard", "secs,timestamp,watts\n{rows.join("\n")}")
  expect tab.texts(css(".ride-status p"))
    == if is_usable {
      ["This ride is 15:00 long, with 10:00 missing."]
    } else {
      [
        "This ride is 5:00 long, with nothing missing.",
        "A column of clock times couldn't be used, so pauses may be hidden.",
      ]
    }

  expect tab.is_enabled("Match them up")
}

test "the dialog can warn of two things at once, and still takes the ride" {
  tab = open_page()
  paces = List.filled_by(300, second => "{second},5:30,300").join("\n")
  (table, first_warning) = each(
    ("Moving time,Pace,Watts\n{paces}", timer_warning),
    (
      "Note,Watts\n10:00:00,300{"\n,300".repeat(299)}",
      "No column for time was found, so each row counts as one second.",
    ),
  )

  fill_in(tab, "5min hard", table)
  expect tab.texts(css(".ride-status p")) == [
    "This ride is 5:00 long, with nothing missing.",
    first_warning,
    "A column of clock times couldn't be used, so pauses may be hidden.",
  ]
  tab.click("Match them up")
  expect tab.texts(css(".summary dd")) == ["5:00", "300 W", "90 kJ", "0:00"]
}

const spacing_field = "Seconds per reading"

fn ride_status(tab: BrowserTab) -> List<Text> { tab.texts(css(".ride-status p")) }

fn best(tab: BrowserTab, seconds: Int) -> Text {
  enter(tab, "Duration", "{seconds}")
  tab.texts(css(".answer")).join("")
}

// She rode two repeats, skipped the third and cut the last short. There's a row every 5 seconds.
fn paste_sparse_ride(tab: BrowserTab) {
  minutes = [(15, 160), (5, 310), (3, 140), (5, 310), (11, 140), (3, 310), (15, 150)]
  var table = "secs,watts"
  for at, watts in minutes.flat_map(((count, power)) => List.filled(12 * count, power)) {
    table.add("\n{5 * at},{watts}")
  }

  fill_in(tab, "15min warm-up, 4 x 5min 310W / 3min easy", table)
  tab.type("FTP in watts", "280")
}

fn expect_sparse_review(tab: BrowserTab) {
  expect helpers.rows(tab, ".intervals", 7) == [
    "1 5 min at 310 W | On target | 15:00 | 5:00 | 310 W | 100% | even",
    "2 5 min at 310 W | On target | 23:00 | 5:00 | 310 W | 100% | even",
    "3 5 min at 310 W | Skipped | – | – | – | – | –",
    "4 5 min at 310 W | Cut short | 39:00 | 3:00 | 310 W | 100% | even",
  ]
  expect tab.texts(css(".summary dd")) == ["57:00", "187 W", "638 kJ", "0:00"]
  expect best(tab, 300) == "Best 5 min: 310 W, from 15:00."
  choose(tab, "Interval 4")
  expect story(tab)[1] == "Ended after 3:00 of 5:00."
}

test "a ride with a reading every 5 seconds is reviewed as it was ridden" {
  set_time_limit(120s)
  tab = open_page()
  paste_sparse_ride(tab)
  expect tab.value(spacing_field) == "1"
  tab.type(spacing_field, "5")
  expect ride_status(tab) == ["This ride is 57:00 long, with nothing missing."]
  tab.click("Match them up")
  expect_sparse_review(tab)
}

test "the line about the ride and its picture follow the seconds per reading, there and back" {
  set_time_limit(120s)
  tab = open_page()
  paste_sparse_ride(tab)
  at_one = tab.attribute(css(".ride-status path"), "d")
  tab.type(spacing_field, "5")
  expect tab.attribute(css(".ride-status path"), "d") != at_one
  tab.type(spacing_field, "1")
  expect ride_status(tab) == ["This ride is 56:56 long, with 45:32 missing."]
  expect tab.attribute(css(".ride-status path"), "d") == at_one
}

test "each number in a list, or row with no time, lasts for the seconds per reading" {
  tab = open_page()
  fill_in(tab, "5min hard", "")
  tab.type(spacing_field, "5")
  var wanted: List<Text> = ["This ride is 0:20 long, with nothing missing."]
  if each(true, false) {
    tab.paste("Ride", "100 400 0 300")
  } else {
    tab.paste("Ride", "watts,cadence\n100,90\n400,90\n0,0\n300,90")
    wanted.push("No column for time was found, so each row counts as 5 seconds.")
  }

  expect ride_status(tab) == wanted
  tab.click("Match them up")
  expect tab.texts(css(".summary dd")) == ["0:20", "200 W", "4 kJ", "0:00"]
  expect best(tab, 5) == "Best 5 s: 400 W, from 0:05."
  expect best(tab, 8) == "Best 8 s: 288 W, from 0:02."
  expect best(tab, 15) == "Best 15 s: 233 W, from 0:05."
}

test "a file is read at the seconds per reading, whether they're set before or after it's opened" {
  tab = open_page()
  points = [(0, 200), (2, 300), (7, 100), (8, 400)].map(
    ((
      second,
      watts,
    )) => "<Trackpoint><Time>2026-05-01T08:00:0{second}Z</Time><Watts>{watts}</Watts></Trackpoint>"
  )
  tab.add_file("ride.tcx", "text/xml", points.join("\n"))
  fill_in(tab, "5min hard", "")
  is_set_first = each(true, false)
  if is_set_first { tab.type(spacing_field, "5") }
  tab.type(css("input[type=file]"), "ride.tcx")
  expect becomes_true(5s, () => tab.is_visible("ride.tcx"))
  if not is_set_first { tab.type(spacing_field, "5") }
  expect ride_status(tab) == ["This ride is 0:13 long, with nothing missing."]
  tab.click("Match them up")
  expect tab.texts(css(".summary dd")) == ["0:13", "308 W", "4 kJ", "0:00"]
  expect best(tab, 10) == "Best 10 s: 330 W, from 0:03."
}

test "a real gap is still missing at 5 seconds per reading, and no best effort bridges it" {
  tab = open_page()
  fill_in(tab, "5min hard", "secs,watts\n0,300\n5,300\n10,300\n60,200\n65,200")
  tab.type(spacing_field, "5")
  expect ride_status(tab) == ["This ride is 1:10 long, with 0:45 missing."]
  tab.click("Match them up")
  expect tab.texts(css(".summary dd")) == ["1:10", "260 W", "7 kJ", "0:45"]
  expect best(tab, 15) == "Best 15 s: 300 W, from 0:00."
  expect best(tab, 16) == "Every 16 s here has a gap in it."
}

test "hill repeats with blank rests are found at 5 seconds per reading, and so are their bests" {
  set_time_limit(120s)
  tab = open_page()
  repeats = lines_of([(60, "294"), (36, "")]).repeat(4)
  list = lines_of([(420, "160")]) + repeats + lines_of([(360, "150")])
  fill_in(tab, "15min warm-up, 4 x 5min 105% / 3min easy, 20min threshold", list)
  tab.type("FTP in watts", "280")
  tab.type(spacing_field, "5")
  expect ride_status(tab) == ["This ride is 1:37:00 long, with 12:00 missing."]
  tab.click("Match them up")
  expect tab.texts(css(".intervals tbody td")).chunks(7).map(cells => "{cells[1]} {cells[2]}")
    == ["On target 35:00", "On target 43:00", "On target 51:00", "On target 59:00", "Skipped –"]
  enter(tab, "Duration", "4-6min")
  expect tab.texts(css(".answer")) == ["Best 5 min: 294 W, from 35:00."]
  enter(tab, "Duration", "31m")
  expect tab.texts(css(".answer")) == ["Best 31 min: 182 W, from 9:00."]
}

test "she can't go on without seconds per reading from 1 to 10, even with the ride left blank" {
  tab = open_page()
  fill_in(tab, "5min hard", each("200", ""))
  for wrong in ["0", "11", "2.5", ""] {
    tab.type(spacing_field, wrong)
    expect ride_status(tab) == ["Give the seconds per reading, from 1 to 10."]
    expect tab.is_disabled("Match them up")
    tab.press_in(spacing_field, "enter")
    tab.type(spacing_field, "10")
    expect tab.is_enabled("Match them up")
  }
}

test "the limit of 24 hours is on the ride as it stands at the seconds per reading" {
  set_time_limit(120s)
  tab = open_page()
  fill_in(tab, "5min hard", "200\n".repeat(8640))
  tab.type(spacing_field, "10")
  expect ride_status(tab) == ["This ride is 24:00:00 long, with nothing missing."]
  tab.type("Ride", "")
  tab.paste("Ride", "200\n".repeat(8641))
  expect ride_status(tab) == ["This ride is over 24 hours long."]
  expect tab.is_disabled("Match them up")
  tab.type(spacing_field, "9")
  expect ride_status(tab) == ["This ride is 21:36:09 long, with nothing missing."]
}

test "the seconds per reading are kept until she matches up, and never change the page's ride" {
  set_time_limit(120s)
  tab = open_page()
  paste_sparse_ride(tab)
  table = tab.value("Ride")
  tab.type(spacing_field, "5")
  tab.press("escape")
  tab.reload()
  tab.click("Paste plan and ride")
  expect (tab.value("Ride"), tab.value(spacing_field)) == (table, "5")
  tab.click("Match them up")
  tab.reload()
  expect_sparse_review(tab)

  tab.click("Paste plan and ride")
  expect tab.value(spacing_field) == "1"
  tab.type(spacing_field, "3")
  tab.type("Plan", "15min warm-up, 4 x 5min 300W / 3min easy")
  expect ride_status(tab)
    == ["Left blank, the ride stays as it is: 57:00 long, with nothing missing."]
  tab.click("Match them up")
  expect tab.texts(css(".summary dd")) == ["57:00", "187 W", "638 kJ", "0:00"]
  expect helpers.rows(tab, ".intervals", 7)[0]
    == "1 5 min at 300 W | On target | 15:00 | 5:00 | 310 W | 103% | even"
  tab.click("Paste plan and ride")
  expect tab.value(spacing_field) == "1"
}

test "the seconds per reading are kept as typed, though nothing else has changed, until Cancel" {
  tab = open_page()
  text = each("5", "2.5", "")
  tab.click("Paste plan and ride")
  tab.type(spacing_field, text)
  tab.press("escape")
  if each(true, false) { tab.reload() }
  tab.click("Paste plan and ride")
  expect tab.value(spacing_field) == text
  tab.click("Cancel")
  tab.click("Paste plan and ride")
  expect tab.value(spacing_field) == "1"
}

test "a draft that was kept before there were seconds per reading opens at 1" {
  tab = open_page()
  tab.store(:session, "draft", `{"plan":"5min hard","ftp":250,"ride":"200 210"}`)
  tab.reload()
  tab.click("Paste plan and ride")
  expect (tab.value("Ride"), tab.value(spacing_field)) == ("200 210", "1")
}

test "the seconds per reading fit on a phone's screen" {
  tab = open_page()
  tab.resize(each(320, 390), 700)
  fill_in(tab, "5min hard", "watts,cadence\n100,90")
  tab.type(spacing_field, "10")
  (box, half) = (tab.bounding_box(spacing_field), tab.bounding_box(css(".ride-status")))
  expect half.x <= box.x and box.x + box.width <= half.x + half.width
  expect not tab.overflows_horizontally(css("dialog"))
}
