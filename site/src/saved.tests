import test_tabs { BrowserTab, css }
import ./helpers { choose, fill_in, open_page, open_small_workout, small_plan }

with test_tabs

// Things that she may do next, none of which asks for anything to be thrown away.
type Distraction = reload | example | other_tab | glance_at_dialog

fn distract(tab: BrowserTab, distraction: Distraction) {
  match distraction {
    :reload => tab.reload()
    :example => {
      tab.click("Examples")
      tab.click("Over-unders and sprints")
    }
    :other_tab => {
      other = open_page()
      fill_in(other, "Wednesday\n5s hard", "260 260 260 260 260")
      other.click("Match them up")
    }
    :glance_at_dialog => {
      tab.click("Paste plan and ride")
      tab.press("escape")
    }
  }
}

fn be_distracted(tab: BrowserTab) {
  distract(tab, each(Distraction.example, Distraction.other_tab, Distraction.glance_at_dialog))
  distract(tab, each(Distraction.reload, Distraction.example))
}

test "her workout and its marks can be had back, whatever she does next" {
  set_time_limit(120s)
  tab = open_small_workout()
  choose(tab, "Interval 4")
  choose(tab, "Mark as skipped")
  tab.click("Paste plan and ride")
  tab.type("Plan", "{small_plan}\n5min cool-down")
  tab.click("Match them up")
  be_distracted(tab)
  tab.click("Examples")
  tab.click("Your last workout")
  expect tab.texts(css(".intervals .verdict")) == ["Interrupted", "Faded", "Cut short", "Skipped"]
}

test "what she typed in the dialog can be had back, whatever she does next" {
  set_time_limit(120s)
  tab = open_page()
  ride = each("200", "")
  fill_in(tab, "5min hard", ride)
  if ride.is_empty() { tab.click("Match them up") } else { tab.press("escape") }
  be_distracted(tab)
  tab.click("Paste plan and ride")
  expect ["FTP in watts", "Plan", "Ride"].map(it => tab.value(it)) == ["250", "5min hard", ride]
}
