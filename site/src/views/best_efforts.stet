// The best sustained efforts between the cursors.
import extra/data_table
import widgets/toasts
import ../format { clock, duration }
import ../ride/figures { Benchmark, Figures }
import ../session
import ../typed_time { read_seconds }
import ./curve_chart { CurveChart }

pub view BestEfforts() {
  live figures = Figures(session.workout.ride, session.cursors, session.workout.plan.ftp)

  <section class="panel best-efforts" aria-label="Best efforts">
    <h2>"Best efforts between the cursors"</h2>
    <div class="times">
      <TimeField label="From" seconds={session.cursors.start} on.enter={start_at(value)}/>
      <TimeField label="To" seconds={session.cursors.end} on.enter={end_at(value)}/>
      <TimeField
        label="Duration"
        seconds={session.duration}
        on.enter={session.pick_duration(value)}
      />
    </div>
    <Between figures={@figures}/>
    <CurveChart bests={@figures.curve}/>
    <p class="answer" role="status">{answer()}</p>
    <Benchmarks rows={@figures.benchmarks}/>
  </section>
}

// A time that's typed past the other cursor sends that one to the end of the ride. Swapping them
// would put her time in the other field, just before she types over it.
fn start_at(typed: Size?) {
  start = typed else 0
  end = if start < session.cursors.end {
    session.cursors.end
  } else {
    session.workout.ride.length()
  }

  session.place_cursors(start, end)
}

fn end_at(typed: Size?) {
  end = typed else session.workout.ride.length()
  session.place_cursors(if session.cursors.start < end { session.cursors.start } else { 0 }, end)
}

// Sends none if it's cleared.
view TimeField(label: Str, seconds: Size?, on.enter: Size?) {
  <label>
    {label}
    <input
      autocomplete="off"
      placeholder="m:ss"
      value={seconds.map(it => clock(it)) else ""}
      on.change={
        if value.is_blank() or read_seconds(value) is not none {
          on.enter(read_seconds(value))
        } else {
          toasts.show("Write a time such as 12:30 or 5 min.", kind: :warning)
        }
      }
    />
  </label>
}

view Between(figures: Figures) {
  <dl class="figures">
    <div><dt>"Length"</dt><dd>{clock(figures.seconds)}</dd></div>
    <div><dt>"Average"</dt><dd>{figures.watts.map(watts => "{watts} W") else "–"}</dd></div>
    <div><dt>"Not recorded"</dt><dd>{clock(figures.missing)}</dd></div>
  </dl>
}

fn answer() -> Text {
  seconds = session.duration else return "Point at the curve, or type any duration."
  if session.best is some(best) {
    return "Best {duration(seconds)}: {best.watts()} W, from {clock(best.span.start)}."
  }

  if seconds > session.cursors.length() {
    return "The cursors are less than {duration(seconds)} apart."
  }

  "Every {duration(seconds)} here has a gap in it."
}

view Benchmarks(rows: List<Benchmark>) {
  live columns = [
    data_table.column("seconds", "For", sortable: false),
    data_table.column("watts", "Power", sortable: false),
    data_table.column("percent", "Of FTP", sortable: false),
    data_table.column("start", "Start", sortable: false),
  ]
  live table = data_table.table(rows, row => "{row.seconds}", @columns)

  <data_table.Table
    table={@table}
    label="Best efforts"
    empty="Move the cursors further apart."
    cards={false}
  >
    view cell(row, field) {
      match field {
        "seconds" => <DurationButton seconds={row.seconds}/>
        "watts" => if row.watts is some(watts) {
          <b>"{watts} W"</b>
        } else {
          <span class="muted">"Has a gap"</span>
        }
        "percent" => if row.percent is some(percent) { "{percent}%" }
        else => if row.start is some(start) { {clock(start)} }
      }
    }
  </data_table.Table>
}

view DurationButton(seconds: Size) {
  live is_picked = session.duration == some(seconds)

  <button
    class="plain row-link"
    aria-current={@is_picked}
    on.click={session.pick_duration(if @is_picked { none } else { seconds })}
  >
    {duration(seconds)}
  </button>
}
