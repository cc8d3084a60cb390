// Tells what kind of record it's been given by what's in it, and reads it.
import ./fit
import ./pasted
import ./ride { Ride }
import ./samples { Unreadable, ride_from }
import ./track

pub fn read_bytes(bytes: [u8]) -> Ride {
  if fit.is_fit(bytes) { return ride_from(fit.samples_in(bytes)) }
  if bytes.has(0) {
    fail Unreadable {
      message: "This isn't a FIT, TCX, GPX or CSV file. If it's zipped, unzip it first.",
    }
  }

  read_text(bytes.utf8_lossy())
}

pub fn read_text(text: Str) -> Ride {
  if track.is_track(text) { ride_from(track.samples_in(text)) } else { pasted.read(text) }
}
