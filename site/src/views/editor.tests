import test_tabs { becomes_true, css }
import ../helpers { fill_in, open_page, small_plan, small_ride }

with test_tabs

test "the dialog says what it has understood, and then the page shows it" {
  tab = open_page()
  fill_in(tab, small_plan, small_ride())
  expect tab.texts(css(".preview p"))
    == ["4 intervals in 13:00", "This ride is 13:50 long, with 0:30 missing."]
  tab.click("Match them up")
  expect tab.texts(css("h1")) == ["Tuesday"] and tab.count(css("dialog")) == 0
}

test "a mistake is pointed out, and nothing can be matched until it's mended" {
  tab = open_page()
  fill_in(tab, "10min easy\n4x5 hard", "200\noops")
  expect tab.texts(css(".preview p"))
    == ["Line 2: Give 5 a unit, such as min, s, W or %.", "Line 2: “oops” isn't a number of watts."]
  tab.type("Plan", "5min hard")
  expect tab.is_disabled("Match them up")
  tab.type("Ride", "200")
  tab.type("FTP in watts", each("", "9"))
  expect tab.is_visible("Give the rider's FTP, from 50 to 700 watts.")
    and tab.is_disabled("Match them up")
  tab.type("FTP in watts", "200")
  tab.click("Match them up")
  expect tab.texts(css(".tally > *")) == ["0 of 1 interval ridden", "1 not reached"]
}

test "with the ride left blank, another plan is held against the same ride" {
  tab = open_page()
  fill_in(tab, "20min easy, 3 x 5min 310W / 4min easy", "")
  expect tab.is_visible("Left blank, the ride stays as it is: 2:00:00 long, with 5:30 missing.")
  tab.click("Match them up")
  expect tab.texts(css(".tally strong")) == ["3 of 3 intervals ridden"]
  expect tab.texts(css("h1")) == ["Workout Example"]
}

test "Escape keeps a draft, and Cancel throws it away" {
  tab = open_page()
  fill_in(tab, "5min hard", "200")
  tab.press("escape")
  tab.click("Paste plan and ride")
  expect (tab.value("Plan"), tab.value("Ride")) == ("5min hard", "200")
  tab.click("Cancel")
  tab.click("Paste plan and ride")
  expect tab.value("Plan").starts_with("# Five hard minutes") and tab.value("Ride") == ""
}

test "a draft outlasts a reload, unless it was canceled" {
  tab = open_page()
  fill_in(tab, "5min hard", "200")
  tab.reload()
  tab.click("Paste plan and ride")
  expect (tab.value("Plan"), tab.value("Ride")) == ("5min hard", "200")
  tab.click("Cancel")
  tab.reload()
  tab.click("Paste plan and ride")
  expect tab.value("Plan").starts_with("# Five hard minutes") and tab.value("Ride") == ""
}

test "a plan that she tried on an example's ride is still there after another example" {
  tab = open_page()
  fill_in(tab, "5min hard", "")
  tab.click("Match them up")
  tab.click("Examples")
  tab.click("Three sets of 30/30s")
  tab.click("Paste plan and ride")
  expect tab.value("Plan") == "5min hard"
}

test "a dialog that was only looked at follows the next example" {
  tab = open_page()
  tab.click("Paste plan and ride")
  tab.press("escape")
  tab.click("Examples")
  tab.click("Three sets of 30/30s")
  tab.click("Paste plan and ride")
  expect tab.value("Plan").starts_with("# Three sets")
}

test "a file can be chosen, or dropped on the page or the dialog" {
  set_time_limit(120s)
  tab = open_page()
  tab.add_file("ride.csv", "text/csv", small_ride())
  match each("page", "dialog", "button") {
    "page" => tab.drop_files(css("h1"), ["ride.csv"])
    "dialog" => {
      fill_in(tab, small_plan, "")
      tab.drop_files("Ride", ["ride.csv"])
    }
    else => {
      tab.click("Paste plan and ride")
      tab.type(css("input[type=file]"), "ride.csv")
    }
  }

  expect becomes_true(5s, () => tab.is_visible("This ride is 13:50 long, with 0:30 missing."))
  tab.click("Match them up")
  expect tab.texts(css(".summary dd")) == ["13:50", "180 W", "144 kJ", "0:30"]
}

test "a file that's no ride is refused, and removing it brings back what was typed" {
  tab = open_page()
  tab.add_file("empty.csv", "text/csv", "")
  fill_in(tab, "5min hard", "200")
  tab.drop_files("Ride", ["empty.csv"])
  expect becomes_true(5s, () => tab.is_visible("There are no power readings in this."))
  expect tab.is_disabled("Match them up")
  tab.click("Remove")
  expect (tab.value("Plan"), tab.value("Ride")) == ("5min hard", "200")
    and tab.is_enabled("Match them up")
}

test "the dialog says when a table has no column for time" {
  tab = open_page()
  rows = "90,300\n".repeat(360)
  if each(true, false) {
    fill_in(tab, "5min hard", "Cadence,Watts\n{rows}")
  } else {
    tab.add_file("ride.csv", "text/csv", "Cadence,Watts\n{rows}")
    fill_in(tab, "5min hard", "")
    tab.drop_files("Ride", ["ride.csv"])
  }

  expect becomes_true(
    5s,
    () => tab.texts(css(".ride-status p")) == [
      "This ride is 6:00 long, with nothing missing.",
      "No column for time was found, so each row counts as one second.",
    ],
  )
  expect tab.is_enabled("Match them up")
}

const timer_warning = "This time stops when the ride is paused, so gaps can't be seen."

test "the dialog warns of a table that's timed by a timer, and still takes it" {
  tab = open_page()
  (headings, is_timer) =
    each(("Moving time,Watts", true), ("timer_time,power", true), ("Time,Watts", false))
  rows = List.filled_by(360, second => "{second},300").join("\n")
  fill_in(tab, "5min hard", "{headings}\n{rows}")
  whole: List<Text> = ["This ride is 6:00 long, with nothing missing."]
  expect tab.texts(css(".ride-status p")) == if is_timer { whole + [timer_warning] } else { whole }
  expect tab.is_enabled("Match them up")
}

test "there's no warning of a timer if a clock beside it is used" {
  tab = open_page()
  rows = List.filled_by(360, second => "{second},{second + second / 180 * 120},300").join("\n")
  fill_in(tab, "5min hard", "Moving time,Elapsed,Watts\n{rows}")
  expect tab.texts(css(".ride-status p")) == ["This ride is 8:00 long, with 2:00 missing."]
}
