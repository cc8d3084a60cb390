// Reads the time and the power from a TCX or GPX file. Both are XML that's written by programs, and
// only two tags of each point are needed, so they're picked out with no parser.
import time
import ./samples { Sample }

pub fn is_track(text: Str) -> Bool { text.contains("<Trackpoint") or text.contains("<trkpt") }

pub fn samples_in(text: Str) -> List<Sample> {
  tag = if text.contains("<Trackpoint") { "Trackpoint" } else { "trkpt" }
  text.split_text("<{tag}")[1..].filter_map(point => sample_in(point.cut_text("</{tag}").0))
}

fn sample_in(point: Str) -> Sample? {
  moment = try time.parse(try content(point, ["Time>", "time>"]))
  watts = content(point, ["Watts>", "power>", "Power>"])?.to_float()
  Sample {
    time: F64(moment.ms()) / 1000.0,
    reading: if watts is some(it) { samples.reading_of(it) } else { none },
  }
}

// Goes by the end of a tag's name, since each program has its own prefixes, as in <ns3:Watts>.
fn content(point: Str, name_endings: [Str]) -> Text? {
  for ending in name_endings {
    if point.cut_text(ending).1 is some(rest) { return Text(rest.cut('<').0.trim()) }
  }

  none
}
