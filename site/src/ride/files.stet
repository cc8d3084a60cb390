// Tells what kind of record it's been given by what's in it, and reads it.
import ./fit
import ./pasted
import ./samples { Recording, Spacing, Unreadable, ride_from }
import ./track

pub fn read_bytes(bytes: [u8], spacing: Spacing = 1) -> Recording {
  if fit.is_fit(bytes) {
    return Recording { ride: ride_from(fit.samples_in(bytes), spacing) }
  }

  if bytes.has(0) {
    fail Unreadable {
      message: "This isn't a FIT, TCX, GPX or CSV file. If it's zipped, unzip it first.",
    }
  }

  read_text(bytes.utf8_lossy(), spacing)
}

pub fn read_text(text: Str, spacing: Spacing) -> Recording {
  if not track.is_track(text) { return pasted.read(text, spacing) }
  Recording { ride: ride_from(track.samples_in(text), spacing) }
}
