// The keyboard's shortcuts, and the dialog that explains them and the chart.
import icons { Icon }
import widgets/dialog
import widgets/shortcuts { Command }
import ../session
import ./hand_menu

type Shortcut = next | previous | zoom_in | zoom_out | cursors | whole_ride | by_hand | help

const commands: List<Command<Shortcut>> = [
  Command { id: :next, label: "Next interval", keys: "n" },
  Command { id: :previous, label: "Previous interval", keys: "p" },
  Command { id: :zoom_in, label: "Zoom in", keys: "i" },
  Command { id: :zoom_out, label: "Zoom out", keys: "o" },
  Command { id: :cursors, label: "Zoom to the cursors", keys: "z" },
  Command { id: :whole_ride, label: "Whole ride", keys: "w" },
  Command { id: :by_hand, label: "Match by hand", keys: "m" },
  Command { id: :help, label: "Help", keys: "?" },
]

var listener = shortcuts.Listener()
var shows_help = false

pub fn press(event: KeyEvent) {
  shortcut = @listener.press(event, commands) else return
  match shortcut {
    :next => session.select_beside(1)
    :previous => session.select_beside(-1)
    :zoom_in => session.zoom(2.0)
    :zoom_out => session.zoom(0.5)
    :cursors => session.zoom_to_cursors()
    :whole_ride => session.show_whole_ride()
    :by_hand => hand_menu.open()
    :help => @shows_help = true
  }
}

pub view HelpButton() {
  <button class="ghost icon" aria-label="Help" data-tip="Help" on.click={@shows_help = true}>
    <Icon name={icons.circle_question_mark}/>
  </button>
  if @shows_help {
    <dialog.Dialog aria-label="How to read this page" on.close={@shows_help = false}>
      <div class="stack">
        // Otherwise the focus would go to Close, and scroll the heading out of sight.
        <h2 tabindex="-1" autofocus>"How to read this page"</h2>
        <p>
          "The plan is on top and the ride is under it. A ribbon ties each interval to the effort "
          "that was found for it. A dashed line is a target, and a dashed box is an interval that "
          "wasn't found."
        </p>
        <p>
          "An effort is cut short if it's over a tenth shorter than planned. It's under or over "
          "target if it's more than 5% off. It has faded if its second half is below the target, "
          "and more than 5% weaker than its first, each as a share of its own target. Intervals under "
          "two minutes are allowed 10%."
        </p>
        <p>
          "Drag across the ride to set the cursors, or drag one of them. To zoom, use the slider "
          "under the chart, or hold Ctrl and scroll."
        </p>
        <p>
          "If you know which stretch was an interval, set the cursors round it, use Match by hand, "
          "and name the interval. Seconds that are missing or under half of its lowest target are "
          "trimmed off the ends, and more than 10 of them in a row are a pause. The other intervals "
          "are fitted around it. It has a frame and a hand on the chart. Choose it, and Undo hands "
          "it back to the page."
        </p>
        <shortcuts.Sheet commands={commands}/>
        <button on.click={@shows_help = false}>"Close"</button>
      </div>
    </dialog.Dialog>
  }
}
