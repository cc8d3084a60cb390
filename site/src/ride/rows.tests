import ./pasted { read }

test "a spreadsheet's first column stays in place when it has no heading" {
  expect read("\n\tWatts\n0:00\t200\n0:02\t210\n").ride.readings == [200, none, 210]
  expect read("\tWatts\n1\t200\n2\t210").ride.readings == [200, 210]
  expect read(each("\t200\n210", "\tt,Watts\n\t0,200\n\t1,210")).ride.readings == [200, 210]
}

test "a blank cell in a spreadsheet's row is a missing second" {
  expect read("200\t\t210").ride.readings == [200, none, 210]
}
