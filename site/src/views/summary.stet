// The top of the page: what the workout was, and how it went.
import ../format { clock }
import ../review/wording
import ../ride/ride { average, joules, missing_count }
import ../session

pub view Summary() {
  live readings = session.workout.ride.readings

  <header class="summary">
    <div>
      <h1>
        {session.workout.title()}
        if session.example is not none { " " <span class="badge">"Example"</span> }
      </h1>
      <p class="tally">
        <strong>{wording.headline(session.review)}</strong>
        for (verdict, count) in wording.tally(session.review) key verdict {
          <span class="verdict tone-{verdict.tone.name}">
            "{count} {verdict.label.lower_ascii()}"
          </span>
        }
      </p>
    </div>
    <dl class="figures">
      <div><dt>"Ride"</dt><dd>{clock(@readings.size)}</dd></div>
      if average(@readings) is some(watts) { <div><dt>"Average"</dt><dd>"{watts} W"</dd></div> }
      <div><dt>"Work"</dt><dd>"{((joules(@readings) + 500) / 1000).with_commas()} kJ"</dd></div>
      <div><dt>"Not recorded"</dt><dd>{clock(missing_count(@readings))}</dd></div>
    </dl>
  </header>
}
