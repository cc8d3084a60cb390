fn fit_file(messages: List<List<u8>>) -> List<u8> {
  body = messages.flat_map(message => message)
  var file: List<u8> = [14, 0x20, 0, 0]
  file.put_le32(u32(body.size))
  concat([file, ".FIT", [0, 0], body, [0xff, 0xff]])
}

fn recorded_fit() -> List<u8> {
  fit_file([
    // A lap has a field 7 too, which isn't power.
    [0x41, 0, 0, 19, 0, 1, 7, 2, 0x84],
    [0x01, 99, 0],

    // Records with a time, a heart rate and a power: 300 W at 1054 s, and then no reading.
    [0x40, 0, 0, 20, 0, 3, 253, 4, 0x86, 3, 1, 2, 7, 2, 0x84],
    [0x00, 0x1e, 0x04, 0, 0, 150, 0x2c, 0x01],
    [0x00, 0x1f, 0x04, 0, 0, 150, 0xff, 0xff],

    // Big-endian records with a developer's field, whose short times roll over to 1056 and 1059.
    [0x62, 0, 1, 0, 20, 1, 7, 2, 0x84, 1, 0, 3, 0],
    [0xc0, 0, 0, 9, 9, 9],
    [0xc3, 0x01, 0x36, 9, 9, 9],
  ])
}

fn complaint(bytes: [u8]) -> Text {
  _ = read_bytes(bytes) catch error { return error.message }
  "It was read."
}

test "a FIT file's records are read, in either byte order and with either kind of time" {
  expect read_bytes(recorded_fit()).ride.readings == [300, none, 0, none, none, 310]
}

test "a FIT file that stops short gives what it has" {
  file = recorded_fit()
  expect read_bytes(file[..file.size - 4]).ride.readings == [300, none, 0]
}

test "no damage to a FIT file makes the reader panic" (changes: List<(u8, u8)>) {
  var file = recorded_fit()
  for (at, byte) in changes { file[Int(at) % file.size] = byte }
  _ = complaint(file)
}

test "a TCX or GPX point with no power is missing" {
  tcx = """
    <Lap><TotalTimeSeconds>4</TotalTimeSeconds><Track>
    <Trackpoint><Time>2026-05-01T08:00:00.000Z</Time><ns3:TPX><ns3:Watts>200</ns3:Watts></ns3:TPX></Trackpoint>
    <Trackpoint><Time>2026-05-01T08:00:01.000Z</Time></Trackpoint>
    </Track><ns3:AvgWatts>999</ns3:AvgWatts></Lap>
    <Trackpoint><Time>2026-05-01T10:00:03+02:00</Time><TPX><Watts> 0 </Watts></TPX></Trackpoint>
    """

  gpx = """
    <metadata><time>2020-01-01T00:00:00Z</time></metadata>
    <trkpt lat="1" lon="2"><time>2026-05-01T08:00:00Z</time><extensions><power>200</power></extensions></trkpt>
    <trkpt lat="1" lon="2"><time>2026-05-01T08:00:03Z</time><pwr:PowerInWatts>0</pwr:PowerInWatts></trkpt>
    """

  expect read_bytes(each(tcx, gpx)).ride.readings == [200, none, none, 0]
}

test "every kind of file is read at the spacing that's given" {
  expect read_bytes(recorded_fit(), 2).ride.readings == [300, none, 0, 0, none, 310, 310]

  points = [(0, 200), (3, 0)]
  tcx = points.map(
    ((
      second,
      watts,
    )) => "<Trackpoint><Time>2026-05-01T08:00:0{second}Z</Time><Watts>{watts}</Watts></Trackpoint>"
  )
  gpx = points.map(
    ((
      second,
      watts,
    )) => "<trkpt><time>2026-05-01T08:00:0{second}Z</time><power>{watts}</power></trkpt>"
  )
  file = each(tcx.join("\n"), gpx.join("\n"), "secs,watts\n0,200\n3,0")
  expect read_bytes(file, 2).ride.readings == [200, 200, none, 0, 0]
}

test "a file that's no ride is refused with a reason" {
  expect complaint([0x50, 0x4b, 3, 4, 0]).starts_with("This isn't a FIT, TCX, GPX or CSV file.")
  expect complaint(fit_file([[0x05, 1, 2]])) == "This FIT file is damaged."
  expect complaint(fit_file([[0x40, 0, 0, 20, 0, 0]])) == "There are no power readings in this."
}
