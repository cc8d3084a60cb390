// The plan above the ride, with the controls for looking closer.
import icons { Icon }
import ../chart/frame { Frame }
import ../review/review { Entry }
import ../review/wording
import ../session
import ./badge { Badge }
import ./hand_menu { HandMenu }
import ./navigator { Navigator }
import ./plan_strip { PlanStrip, Ribbons }
import ./plot { Plot }
import ./trace { TimeAxis }

pub view Chart() {
  live frame =
    Frame(session.workout.ride, session.shown, session.review.highest_target(session.shown))

  <section id="chart" class="panel chart" aria-label="Chart">
    <header>
      <div class="story" aria-live="polite">
        if session.selected is some(entry) {
          <Story entry={entry}/>
        } else {
          <h2>"The plan and the ride"</h2>
          <p>
            "Choose an interval to see how it was paced, or drag across the ride to set the cursors."
          </p>
        }
      </div>
      <div class="controls"><HandMenu/><Toolbar/></div>
    </header>
    <div class="lanes">
      <span class="lane-name">"Plan"</span>
      <div><PlanStrip/><Ribbons frame={@frame}/></div>
      <span class="lane-name">"Watts"</span>
      <div><Plot frame={@frame}/><TimeAxis frame={@frame}/></div>
      <span class="lane-name">"Zoom"</span>
      <Navigator/>
    </div>
  </section>
}

view Story(entry: Entry) {
  live is_marked_skipped = session.workout.corrections.is_marked_skipped(entry.position)
  live is_corrected = @is_marked_skipped or entry.is_by_hand

  <h2>
    "Interval {entry.number()}: {wording.prescription(entry.interval)} "
    <Badge verdict={entry.verdict()}/>
  </h2>
  <p>
    <span>
      if @is_marked_skipped { "You marked this one as skipped." } else { {wording.remarks(entry)} }
    </span>
    if entry.verdict() != :skipped or @is_marked_skipped {
      " "
      <button
        class="link"
        on.click={
          if @is_corrected {
            session.undo_correction(entry.position)
          } else {
            session.mark_skipped(entry.position)
          }
        }
      >
        if @is_corrected { "Undo" } else { "Mark as skipped" }
      </button>
    }
    if entry.is_by_hand {
      " "
      <button class="link" on.click={session.mark_skipped(entry.position)}>
        "Mark as skipped"
      </button>
    }
  </p>
}

view Toolbar() {
  live number = session.selected?.number()

  <div class="tools" role="group" aria-label="Zoom">
    <Tool
      label="Previous interval"
      icon={icons.chevron_left}
      disabled={@number == some(1)}
      on.click={session.select_beside(-1)}
    />
    <Tool
      label="Next interval"
      icon={icons.chevron_right}
      disabled={@number == some(session.review.entries.size)}
      on.click={session.select_beside(1)}
    />
    <Tool
      label="Zoom in"
      icon={icons.zoom_in}
      disabled={not session.viewport.can_zoom_in()}
      on.click={session.zoom(2.0)}
    />
    <Tool
      label="Zoom out"
      icon={icons.zoom_out}
      disabled={not session.viewport.is_zoomed()}
      on.click={session.zoom(0.5)}
    />
    <Tool
      label="Zoom to the cursors"
      icon={icons.scan_search}
      on.click={session.zoom_to_cursors()}
    />
    <button class="small" on.click={session.show_whole_ride()}>"Whole ride"</button>
  </div>
}

view Tool(label: Str, icon: icons.Drawing, ...button) {
  <button class="ghost icon small" aria-label={label} data-tip={label} ...>
    <Icon name={icon}/>
  </button>
}
