// What can be said of an interval. The most serious come first.
pub table Verdict | label: Str        | tone: Tone {
  skipped         | "Skipped"         | :missed
  not_reached     | "Not reached"     | :missed
  unrecorded      | "Not recorded"    | :unsure
  cut_short       | "Cut short"       | :short
  faded           | "Faded"           | :weak
  under           | "Under target"    | :weak
  over            | "Over target"     | :beyond
  ran_long        | "Ran long"        | :beyond
  interrupted     | "Interrupted"     | :good
  partly_recorded | "Partly recorded" | :unsure
  on_target       | "On target"       | :good
}

// Each tone has a color of its own.
pub type Tone = good | weak | short | missed | beyond | unsure
