// The workout that's on the page, and where the coach is looking.
import storage
import widgets/toasts
import ./chart/viewport { Viewport }
import ./examples/examples { Example }
import ./plan/plan { Plan }
import ./review/review { Entry, Review }
import ./review/wording
import ./ride/best { Best, best_effort }
import ./ride/span { Span }
import ./saved { Saved }
import ./workout { Workout }

const glide_ms = 280.0

pub var workout = Example.five_minutes.workout()

// This is none while the coach is looking at a workout of her own.
pub var example: Example? = :five_minutes

// An example isn't saved, so nor is a plan of her own that she holds against its ride.
pub var has_unsaved_plan = false

pub var viewport = Viewport(@workout.ride.length())
var position: Size? = none

// One best effort is picked out on the chart. Pointing at another shows that one for the moment.
var picked: Size? = none
var pointed_at: Size? = none
pub live duration = if @pointed_at is none { @picked } else { @pointed_at }

pub live review = Review(@workout.plan, @workout.ride, @workout.corrections)
pub live shown = @viewport.shown
pub live cursors = @viewport.cursors
pub live selected: Entry? = if @position is some(at) { @review.entries.get(at) } else { none }

pub live best: Best? = if @duration is some(seconds) {
  best_effort(@workout.ride, @cursors, seconds)
} else {
  none
}

// The cursors never outlast the ride that they were set on, so every figure is about this one.
tested claim @cursors.end <= @workout.ride.length() and @shown.end <= @workout.ride.length()

// Only her own workout is saved, so looking at an example loses nothing. Each tab keeps its own,
// since she may have a different rider in each, and a new tab starts from the latest.
live in_browser = storage.slot("workout", Saved {})
live in_tab = storage.slot("tab workout", Saved {}, area: :session)
pub live saved = if @in_tab.value.ride.is_empty() { @in_browser.value } else { @in_tab.value }
pub live has_saved = not @saved.ride.is_empty()

task reopen { _ = open_saved() }

// Returns false if there's none, or if it can no longer be read.
pub fn open_saved() -> Bool {
  open(@saved.workout() else return false)
  @example = none
  @in_tab.set(@saved)
  true
}

fn save() {
  if @example is not none { return }
  latest = Saved.of(@workout)
  @in_tab.set(latest)
  @in_browser.set(latest)
}

pub fn open_example(chosen: Example) {
  open(chosen.workout())
  @example = chosen
}

pub fn open_own(take own: Workout) {
  open(own)
  @example = none
  save()
}

// Holds another plan against the ride that's on the page.
pub fn change_plan(text: Str, take plan: Plan) {
  changed = @workout.with_plan(text, plan)
  if changed.corrections.marked_skipped() != @workout.corrections.marked_skipped() {
    toasts.show("The intervals have changed, so mark any skipped ones again.", kind: :warning)
  }

  if changed.corrections.hand_matches().size < @workout.corrections.hand_matches().size {
    toasts.show("The intervals have changed, so check your hand matches.", kind: :warning)
  }

  is_unsaved = @example is not none and (@has_unsaved_plan or text != @workout.plan_text)
  open(changed)
  @has_unsaved_plan = is_unsaved
  save()
}

// The coach may know what the trace can't show, such as which of several like repeats was skipped.
pub fn mark_skipped(at: Size) {
  @workout.corrections.mark_skipped(at)
  save()
  select(at)
}

// Makes the stretch between the cursors this interval's effort, and leaves the cursors alone.
pub fn match_by_hand(at: Size) {
  if @workout.match_by_hand(at, @viewport.cursors) is some(refusal) {
    toasts.show(wording.refusal(refusal), kind: :warning)
    return
  }

  save()
  @position = at
  zoom_to_cursors()
}

pub fn undo_correction(at: Size) {
  @workout.corrections.undo(at)
  save()
  select(at)
}

fn open(take next: Workout) {
  glide_to.stop()
  @viewport = Viewport(next.ride.length())
  @workout = next
  @has_unsaved_plan = false
  @position = none
  pick_duration(none)
}

pub fn place_cursors(one: Int, other: Int) { @viewport.place_cursors(one, other) }

pub fn pick_duration(seconds: Size?) {
  @picked = if seconds == some(0) { none } else { seconds }
  @pointed_at = none
}

pub fn point_at_duration(seconds: Size?) { @pointed_at = seconds }

// Zooms in on an interval, and puts the cursors round it.
pub fn select(at: Size) {
  entry = @review.entries.get(at) else return
  @position = at
  span = entry.span() else return zoom_out_fully()
  @viewport.place_cursors(span.start, span.end)
  zoom_to_cursors()
}

// Steps to the next or the previous interval. From the whole ride, that's the first or the last.
pub fn select_beside(step: Int) {
  last = @review.entries.size - 1
  from = @position else if step > 0 { -1 } else { last + 1 }
  select((from + step).clamp(0, last))
}

pub fn show_whole_ride() {
  @position = none
  zoom_out_fully()
}

fn zoom_out_fully() {
  whole = @workout.ride.whole()
  @viewport.place_cursors(whole.start, whole.end)
  glide_to(whole)
}

pub fn zoom_to_cursors() {
  var goal = copy @viewport
  goal.show_around(@viewport.cursors)
  glide_to(goal.shown)
}

pub fn zoom(scale: F64, share: F64 = 0.5) {
  glide_to.stop()
  @viewport.zoom(scale, share)
}

pub fn pan(share: F64) {
  glide_to.stop()
  @viewport.pan(share)
}

pub fn show(start: Int, seconds: Int) {
  glide_to.stop()
  @viewport.show(start, seconds)
}

// A short glide lets the eye follow where in the ride the chart has gone.
action glide_to(goal: Span) {
  restart if running

  from = @viewport.shown
  if not Window.matches_media("(prefers-reduced-motion: reduce)") {
    began = await Window.next_frame()
    loop {
      left = 1.0 - (await Window.next_frame() - began) / glide_ms
      if left <= 0.0 { break }
      @viewport.show(
        between(goal.start, from.start, left),
        between(goal.length(), from.length(), left),
      )
    }
  }

  @viewport.show(goal.start, goal.length())
}

fn between(goal: Int, from: Int, left: F64) -> Int {
  goal + (F64(from - goal) * left.powi(3)).round().to_int_clamped()
}
