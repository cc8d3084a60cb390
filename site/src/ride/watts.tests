import random
import ./pasted { read }

test "a reading that no rider could produce is missing, and not zero" {
  expect read("200\n65535\n-1\n3000").ride.readings == [200, none, none, 3000]
}

test "a sprint with a thousands separator isn't read as one watt" {
  text = each("Time\tWatts\n0\t900\n1\t1,050", "Watts\n900\n1,050", "t;Watts\n0;900\n1;1.050")
  expect read(text).ride.readings == [900, 1050]
}

test "a reading of about one watt isn't taken for a thousand" {
  expect read("Watts\n{each("1.050\n200.125", "1,050\n200,125")}").ride.readings == [1, 200]
}

fn as_a_spreadsheet_writes(watts: Int, thousands: Str, decimals: Str) -> Text {
  whole = if watts < 1000 { "{watts}" } else { watts.with_commas().replace(",", thousands) }
  whole + decimals
}

test "any ride reads back from a spreadsheet, whatever its number format and its direction" {
  var rng = random.new(each(0..40))
  var wanted: List<Reading> = [ride.Watts(rng.between(100, 999))]
  for _ in 0..10 {
    if rng.chance(0.2) { wanted.push(none) }
    wanted.push(ride.Watts(rng.below(3001)))
  }

  (thousands, decimals) =
    each(("", each("", ".0", ",0", ".000", ",000")), (",", each("", ".0")), (".", each("", ",0")))

  cells =
    wanted.map(it => it.map(watts => as_a_spreadsheet_writes(watts, thousands, decimals)) else "")
  rows = List.filled_by(cells.size, at => [Text("{at}"), cells[at]])
  text = each(
    "Time\tWatts\n" + rows.map(row => row.join("\t")).join("\n"),
    "Time;Watts\n" + rows.map(row => row.join(";")).join("\n"),
    "Time,Watts\n" + rows.map(row => "{row[0]},\"{row[1]}\"").join("\n"),
    "Watts\n" + cells.join("\n"),
    cells.join("\t"),
  )

  expect read(text).ride.readings == wanted
}
