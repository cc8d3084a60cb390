// What the coach has typed or pasted so far, and what it comes to.
import ./plan/mistake { Mistake }
import ./plan/parser
import ./plan/plan { Ftp, Plan }
import ./ride/files
import ./ride/samples { Recording, Spacing }

pub type PlanDraft = ready(Plan) | wrong(Mistake)

// A blank box means that she's keeping the ride that's on the page.
pub type RideDraft = blank | ready(Recording) | wrong(Text)

pub fn read_plan(text: Str, ftp: Ftp?) -> PlanDraft {
  watts = ftp else return :wrong(Mistake {
    line: none,
    message: "Give the rider's FTP, from 50 to 700 watts.",
  })

  :ready(parser.parse(text, watts) catch mistake { return :wrong(mistake) })
}

pub fn read_spacing(text: Str) -> Spacing? { Spacing.of(try text.trim().parse_digits(10)) }

pub fn read_ride(text: Str, spacing: Spacing) -> RideDraft {
  if text.is_blank() { return :blank }
  :ready(files.read_text(text, spacing) catch error { return :wrong(error.message) })
}

pub fn read_file(bytes: [u8], spacing: Spacing) -> RideDraft {
  :ready(files.read_bytes(bytes, spacing) catch error { return :wrong(error.message) })
}
