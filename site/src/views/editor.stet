// The dialog in which the coach gives a plan and a ride.
import icons { Icon }
import storage
import uploads
import extra/code_view { CodeField, Mark }
import widgets/dialog
import ../chart/frame { Frame }
import ../draft { RideDraft, read_file, read_plan, read_ride, read_spacing }
import ../format { clock }
import ../plan/plan { Ftp }
import ../ride/ride { Ride, missing_count }
import ../ride/samples { Spacing, Warning }
import ../saved { Saved, SavedDraft }
import ../session
import ../workout { Workout }
import ./plan_strip { Profile }

// A day of riding is about 50 MB as TCX, which is the bulkiest kind of file.
const largest_file = 100_000_000

// Its bytes are kept, since she may change the seconds per reading after opening it.
data OpenedFile { name: Text, bytes: List<u8>? }

var is_open = false

// The tab keeps a draft through a reload. A file that she opened is still on her disk.
live kept = storage.slot<SavedDraft?>("draft", none, area: :session)

// A stray Escape or click closes the dialog, so a draft outlives it until she cancels or submits.
var has_draft = @kept.value is not none
var plan_text: Text = @kept.value?.plan else ""
var ftp: Ftp? = @kept.value?.ftp
var ride_text: Text = @kept.value?.ride else ""
var spacing_text: Text = @kept.value?.spacing else "1"
var opened: OpenedFile? = none

live plan = read_plan(@plan_text, @ftp)
live spacing = read_spacing(@spacing_text)
live ride = read_given_ride()

fn read_given_ride() -> RideDraft {
  seconds = @spacing else return :wrong("Give the seconds per reading, from 1 to 10.")
  file = @opened else return read_ride(@ride_text, seconds)
  read_file(file.bytes else return :wrong("That file couldn't be read."), seconds)
}

// Whether the fields have anything that isn't saved with the workout on the page.
live has_changes = @plan_text != session.workout.plan_text
  or @ftp != some(session.workout.plan.ftp)
  or @ride is not :blank
  or @spacing != some(1)
  or session.has_unsaved_plan

live typed: SavedDraft? = if @has_draft or (@is_open and @has_changes) {
  SavedDraft { plan: @plan_text, ftp: @ftp, ride: @ride_text, spacing: @spacing_text }
} else {
  none
}

task save_draft {
  restart on @typed

  if @typed != @kept.value { @kept.set(@typed) }
}

pub fn open() {
  if not @has_draft and not @is_open { fill_from_page() }
  @is_open = true
}

fn fill_from_page() {
  @plan_text = session.workout.plan_text
  @ftp = session.workout.plan.ftp
  @ride_text = ""
  @spacing_text = "1"
  @opened = none
}

// Shows her why a saved workout is now refused. A draft that's under way comes first.
pub fn open_to_mend(saved: Saved) {
  open()
  if not @has_draft {
    (@plan_text, @ftp, @ride_text) = (saved.plan, saved.ftp, saved.ride)
  }
}

pub action open_file(file: File) {
  restart if running

  open()
  is_small_enough = Files.size(file) <= largest_file
  bytes = if is_small_enough { await Files.read_bytes(file) } else { none }
  @opened = OpenedFile { name: Files.name(file), bytes }
}

fn put_aside() {
  open_file.stop()
  @has_draft = @has_changes
  @is_open = false
}

fn discard() {
  open_file.stop()
  fill_from_page()
  @has_draft = session.has_unsaved_plan
  @is_open = false
}

fn submit() {
  :ready(wanted) = @plan else return
  match @ride {
    :ready(read) =>
      session.open_own(Workout { plan_text: @plan_text, plan: wanted, ride: read.ride })
    :blank => session.change_plan(@plan_text, wanted)
    :wrong(_) => return
  }

  discard()
}

pub view Editor() {
  if @is_open {
    <dialog.Dialog class="editor" aria-label="Plan and ride" on.close={put_aside()}>
      <form on.submit={submit()}>
        <div class="halves">
          <PlanHalf/>
          <RideHalf/>
        </div>
        <footer>
          <p class="note">"Nothing leaves this browser."</p>
          <button type="button" class="ghost" on.click={discard()}>"Cancel"</button>
          <button
            class="primary"
            disabled={@plan is :wrong(_) or @ride is :wrong(_) or open_file.running}
          >
            "Match them up"
          </button>
        </footer>
      </form>
    </dialog.Dialog>
  }
}

view PlanHalf() {
  <section class="half">
    <header>
      <h2>"The plan"</h2>
      <label class="setting">"FTP in watts" <input inputmode="numeric" value={edit @ftp}/></label>
    </header>
    <CodeField aria-label="Plan" autofocus value={edit @plan_text} marks={marks()}/>
    <div class="preview plan-status" role="status">
      match @plan {
        :ready(plan) => {
          <div class="picture"><Profile plan={plan} shows_efforts={true}/></div>
          <p>
            "{plan.intervals().size.with_noun("interval", "intervals")} in {clock(plan.seconds())}"
          </p>
        }
        :wrong(mistake) => <p class="danger">
          {mistake.line.map(line => "Line {line}: ") else ""}{mistake.message}
        </p>
      }
    </div>
    <p class="note">
      "Give each step a time and a target: " <code>"300W"</code> ", " <code>"105%"</code>
      " of FTP, or a word such as " <code>"easy"</code> " or " <code>"hard"</code> ". Repeat with "
      <code>"4 x 5min hard / 3min easy"</code>
      ". Start a title or a note with "
      <code>"#"</code> "."
    </p>
  </section>
}

fn marks() -> List<Mark> {
  :wrong(mistake) = @plan else return []
  line = mistake.line else return []
  [Mark { line, start: 0, end: @plan_text.lines().get(line - 1)?.size else 0 }]
}

view RideHalf() {
  <section class="half">
    <header>
      <h2>"The ride"</h2>
      <uploads.FileButton multiple={false} on.files={for file in value { open_file(file) }}>
        <Icon name={icons.folder_open}/>"Open a file"
      </uploads.FileButton>
    </header>
    <uploads.DropZone on.files={for file in value { open_file(file) }}>
      if @opened is some(file) {
        <div class="file">
          <Icon name={icons.file_chart_line}/>
          <b>{file.name}</b>
          <button type="button" class="link" on.click={@opened = none}>"Remove"</button>
        </div>
      } else {
        <textarea
          aria-label="Ride"
          spellcheck="false"
          wrap="off"
          placeholder="seconds,watts\n0,142\n1,151\n2,0\n…"
          value={edit @ride_text}
          // A spreadsheet copies a picture of its cells too, which mustn't be opened as a file.
          on.paste={event.stop_propagation()}
        ></textarea>
      }
    </uploads.DropZone>
    <label class="setting">
      "Seconds per reading" <input inputmode="numeric" value={edit @spacing_text}/>
    </label>
    <div class="preview ride-status" role="status">
      match @ride {
        :ready(read) => {
          <RidePreview ride={read.ride} lead="This ride is"/>
          if @spacing is some(seconds) {
            for warning in read.warnings { <p><strong>{words_for(warning, seconds)}</strong></p> }
          }
        }
        :blank => <RidePreview
          ride={session.workout.ride}
          lead="Left blank, the ride stays as it is:"
        />
        :wrong(message) => <p class="danger">{message}</p>
      }
    </div>
    <p class="note">
      "Paste one number for each second, or a table with columns for time and watts, or drop a "
      "FIT, TCX, GPX or CSV file. Zero is coasting. A blank, or a jump in the time, is missing."
    </p>
    <p class="note">
      "If there's a reading only every few seconds, set the seconds per reading. Each then lasts "
      "until the next, for up to that long, and the rest of a longer jump is still missing."
    </p>
  </section>
}

fn words_for(warning: Warning, spacing: Spacing) -> Text {
  match warning {
    :no_time if spacing == 1 => "No column for time was found, so each row counts as one second."
    :no_time => "No column for time was found, so each row counts as {spacing} seconds."
    :timer => "This time stops when the ride is paused, so gaps can't be seen."
    :unused_clock => "A column of clock times couldn't be used, so pauses may be hidden."
  }
}

view RidePreview(ride: Ride, lead: Str) {
  live missing = missing_count(ride.readings)

  <div class="picture">
    <svg class="layer" viewBox="0 0 100 100" preserveAspectRatio="none" aria-hidden="true">
      <path d={Frame(ride, ride.whole(), 0).trace(ride, ride.whole())}/>
    </svg>
  </div>
  <p>
    "{lead} {clock(ride.length())} long, with {if @missing == 0 { "nothing" } else { clock(@missing) }} missing."
  </p>
}
