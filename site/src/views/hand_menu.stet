// Asks which interval the stretch between the cursors was.
import icons { Icon }
import widgets/menus
import ../format { clock }
import ../review/wording
import ../session
import ./badge { Badge }

pub fn open() { menus.open_menu("match-by-hand") }

// Choosing an interval anywhere else would move the cursors, so this has a list of its own.
pub view HandMenu() {
  live question =
    "Which interval is {clock(session.cursors.start)} to {clock(session.cursors.end)}?"

  <menus.Menu id="match-by-hand" class="small" popup_label={@question}>
    view label() { <Icon name={icons.hand}/>"Match by hand" }
    <p class="note question" aria-hidden="true">{@question}</p>
    for entry in session.review.entries {
      <menus.MenuItem on.click={session.match_by_hand(entry.position)}>
        <span class="prescribed">"{entry.number()}. {wording.prescription(entry.interval)} "</span>
        <Badge verdict={entry.verdict()}/>
      </menus.MenuItem>
    }
  </menus.Menu>
}
