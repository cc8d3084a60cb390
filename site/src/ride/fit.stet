// Reads the time and the power from a FIT file, which is what bike computers record.
import ./samples { Sample, Unreadable }

// The numbers that the FIT profile gives to what we need.
const record_message = 20
const power_field = 7
const timestamp_field = 253

data Field { number: u8, size: Size }

// A file describes each kind of message before it uses it.
data Definition { message: Int, is_big_endian: Bool, fields: List<Field>, developer_bytes: Size }

data Reader { bytes: [u8], at: Size, definitions: Map<u8, Definition> = Map(), time: Int? = none }

pub fn is_fit(bytes: [u8]) -> Bool { bytes.size >= 12 and bytes[8..12] == ".FIT".bytes }

// A file that stops short, as it does when the battery dies, gives the samples that it has.
pub fn samples_in(bytes: [u8]) -> List<Sample> {
  require is_fit(bytes)

  declared = number(bytes[4..8], false)
  end = if declared == 0 { bytes.size } else { min(Int(bytes[0]) + declared, bytes.size) }
  var reader = Reader { bytes: bytes[..end], at: bytes[0] }
  var found = List<Sample>()
  while reader.read_message(edit found) is not none {}
  found
}

// Returns none at the end of the file.
fn Reader.read_message(edit self, edit found: List<Sample>) -> ()? {
  header = (try @next(1))[0]
  if header & 0x80 != 0 {
    // This kind of header has the last five bits of the time.
    @time = @time.map(last => last + (Int(header & 0x1f) - last).floor_mod(32))
    return @read_data((header >> 5) & 3, edit found)
  }

  if header & 0x40 == 0 { return @read_data(header & 0x0f, edit found) }
  @definitions[header & 0x0f] = try @read_definition(header & 0x20 != 0)
  some(())
}

fn Reader.read_definition(edit self, has_developer_fields: Bool) -> Definition? {
  is_big_endian = (try @next(2))[1] == 1
  message = number(try @next(2), is_big_endian)
  fields = try @read_fields()
  developer_fields = if has_developer_fields { try @read_fields() } else { [] }
  Definition {
    message,
    is_big_endian,
    fields,
    developer_bytes: developer_fields.sum(it => it.size),
  }
}

fn Reader.read_fields(edit self) -> List<Field>? {
  count = Int((try @next(1))[0])
  (try @next(3 * count)).chunks(3).map(field => Field { number: field[0], size: field[1] })
}

fn Reader.read_data(edit self, kind: u8, edit found: List<Sample>) -> ()? {
  definition = copy @definitions.get(kind)
    else fail Unreadable { message: "This FIT file is damaged." }
  var watts: Int? = none
  for field in definition.fields {
    value = try @next(field.size)
    if field.number == timestamp_field and field.size == 4 {
      @time = number(value, definition.is_big_endian)
    }

    if field.number == power_field and field.size == 2 {
      watts = number(value, definition.is_big_endian)
    }
  }

  _ = try @next(definition.developer_bytes)
  if definition.message == record_message and @time is some(time) {
    // FIT's mark for no reading is 65,535, which is turned away as any impossible power is.
    found.push(Sample {
      time: F64(time),
      reading: if watts is some(it) { samples.reading_of(F64(it)) } else { none },
    })
  }

  some(())
}

fn Reader.next(edit self, count: Size) -> List<u8>? {
  if count > @bytes.size - @at { return none }
  @at += count
  @bytes[@at - count..@at]
}

fn number(bytes: [u8], is_big_endian: Bool) -> Int {
  var total = 0
  for at in 0..bytes.size {
    total = total * 256 + bytes[if is_big_endian { at } else { bytes.size - 1 - at }]
  }

  total
}
