// The table of intervals, with the plan beside what was done.
import fields
import icons { Icon }
import extra/data_table
import widgets/toasts
import ../format { clock }
import ../matching/beats { Part }
import ../plan/parser { max_intervals }
import ../review/review { Entry }
import ../review/wording
import ../session
import ./badge { Badge }

// What the table sorts by. The figures are none for an interval that wasn't ridden.
data Row { number: Int, start: Int?, seconds: Int?, watts: Int?, percent: Int?, fade: Int? }
Row is fields.Fields { writes_null = true }

fn row_for(entry: Entry) -> Row {
  done = entry.performance()
  Row {
    number: entry.number(),
    start: done?.effort.span.start,
    seconds: done?.effort.seconds(),
    watts: done?.watts,
    percent: done?.percent(),
    fade: done?.fade,
  }
}

pub view Intervals() {
  live columns = [
    data_table.column("number", "Prescribed"),
    data_table.column("verdicts", "Result", cell_class: "card-top wrap", has_data: false),
    data_table.column("start", "Start", cell_class: "wide-only"),
    data_table.column("seconds", "Time"),
    data_table.column("watts", "Average"),
    data_table.column("percent", "Of target"),
    data_table.column("fade", "Pacing"),
  ]
  live rows = session.review.entries.map(entry => row_for(entry))
  var query = data_table.Query { page_size: max_intervals }
  live table =
    data_table.table(@rows, row => "{row.number}", @columns, @query, on.query: @query = value)

  <section class="panel intervals" aria-label="Intervals">
    <data_table.Table table={@table} label="Intervals">
      view cell(row, field) {
        if session.review.entries.get(row.number - 1) is some(entry) {
          <Cell entry={entry} field={field}/>
        }
      }
    </data_table.Table>
    <footer>
      <p class="note">
        "The average counts a stop as zero. Time, share of target and pacing leave stops out. "
        "Pacing holds each half against its own target."
      </p>
      <button class="ghost small" on.click={await copy_summary()}>
        <Icon name={icons.copy_icon}/>"Copy for the rider"
      </button>
    </footer>
  </section>
}

fn copy_summary() {
  if await Clipboard.write(wording.summary(session.workout.title(), session.review)) {
    toasts.show("Copied, with a line for each interval.", kind: :success)
  } else {
    toasts.show("This browser wouldn't copy it.", kind: :error)
  }
}

view Cell(entry: Entry, field: Str) {
  if field == "number" {
    <button
      class="plain row-link prescribed"
      aria-current={session.selected?.position == some(entry.position)}
      on.click={
        session.select(entry.position)
        Window.scroll_into_view("chart")
      }
    >
      <b>"{entry.number()}"</b>
      " {wording.prescription(entry.interval)}"
    </button>
  } else if field == "verdicts" {
    <span class="verdicts">
      for verdict in entry.verdicts() { <Badge verdict={verdict}/> }
      if entry.is_by_hand {
        <span class="badge"><Icon name={icons.hand}/>"By hand"</span>
      }
    </span>
  } else if entry.performance() is some(done) {
    match field {
      "start" => "{clock(done.effort.span.start)}"
      "seconds" => "{clock(done.effort.seconds())}"
      "watts" => "{done.watts} W"
      "percent" => "{done.percent()}%"
      else => <span class="pacing tone-{entry.verdict().tone.name}">
        <Quarters parts={done.quarters}/><span>{change(done.fade)}</span>
      </span>
    }
  } else {
    <span class="muted">"–"</span>
  }
}

fn change(fade: Int) -> Text {
  if fade > 0 { "−{fade}%" } else if fade < 0 { "+{-fade}%" } else { "even" }
}

// A bar for each quarter, against a line for the target. The bars start from 70% of the target.
view Quarters(parts: [Part]) {
  <svg viewBox="0 0 44 22" width="44" height="22" aria-hidden="true">
    for at, part in parts key at {
      height = ((100 * part.watts / part.target - 70) / 2).clamp(1, 22)
      <rect x={2 + 10 * at} y={22 - height} width="9" height={height} rx="1"/>
    }
    <line x1="0" x2="44" y1="7" y2="7"/>
  </svg>
}
