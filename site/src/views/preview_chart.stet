// The release preview: what reaches each town in each of the coming weeks.
import ../rules/gates { Plan }
import ../rules/outcome { Outcome }
import ../rules/preview { preview }
import ../rules/valley { Town }
import ../session

// The same weeks with the gates shut, which tells the water that's traveling from the water that's
// planned.
live unplanned = preview(session.game, Plan {})

pub view PreviewChart() {
  <section class="panel preview" aria-label="Release preview">
    <div class="column labels">
      <h2>"Preview"</h2>
      for town in Town.all {
        <p>{town.label} <small>" limit {session.game.works.limit(town)}"</small></p>
      }
      <p>"Power"</p>
    </div>
    for ahead, outcome in session.outlook key ahead {
      <WeekColumn ahead={ahead} outcome={outcome}/>
    }
    <p class="legend">
      <span class="traveling">"already traveling"</span>
      <span class="planned">"at the gates"</span>
      <span class="needed">"needed in a dry week"</span>
      <em>"Choose a week to see it on the map."</em>
    </p>
  </section>
}

view WeekColumn(ahead: Int, outcome: Outcome) {
  live title = if ahead == 0 { "This week" } else { "Week {session.game.week() + ahead + 1}" }
  live is_runoff = outcome.season == :runoff

  fn look_away() {
    if session.weeks_ahead == ahead { session.look_at_present() }
  }

  // This listens for a move and not an entry, or a mouse at rest would choose whichever week
  // scrolled under it.
  <button
    class="plain column ahead-{ahead} season-{outcome.season.name}"
    aria-label="{@title}{if @is_runoff { ", runoff" } else { "" }}: {describe(outcome)}"
    aria-pressed={session.weeks_ahead == ahead}
    data-allow-double-press=""
    on.click={session.look_ahead(ahead)}
    on.pointermove={if not event.touch { session.look_ahead(ahead) }}
    on.pointerleave={if not event.touch { look_away() }}
    on.blur={look_away()}
  >
    <span class="title">
      {@title}
      if @is_runoff { <small>" runoff"</small> }
    </span>
    for town in Town.all {
      <Gauge town={town} outcome={outcome} traveling={@unplanned[ahead].arriving(town)}/>
    }
    <span class="power" class.idle={outcome.power() == 0}>"+{outcome.power()}"</span>
  </button>
}

// A box for each card that the town can take, with any that it can't beyond a red line.
view Gauge(town: Town, outcome: Outcome, traveling: Int) {
  live arriving = outcome.arriving(town)
  live limit = outcome.works.limit(town)

  <span
    class="gauge gauge-{town.name}"
    class.flood={outcome.floods(town)}
    class.thirst={outcome.parches(town)}
  >
    <b>"{@arriving}"</b>
    <svg viewBox="0 0 {max(@arriving, 7) * 14 + 2} 28">
      for box in 0..max(@arriving, @limit) {
        <rect
          class.traveling={box < traveling}
          class.planned={traveling <= box < @arriving}
          class.excess={box >= @limit}
          x={box * 14 + 2}
          y="4"
          width="10"
          height="17"
          rx="2"
        />
      }
      <path class="limit" d="M{@limit * 14} 0v25"/>
      if outcome.need(town) > 0 { <path class="need" d="M2 26h{outcome.need(town) * 14 - 4}"/> }
    </svg>
  </span>
}

fn describe(outcome: Outcome) -> Text {
  towns = Town.all.map(town => {
    harm = if outcome.floods(town) {
      ", a flood"
    } else if outcome.parches(town) {
      ", too few"
    } else {
      ""
    }

    "{outcome.arriving(town)} at {town.label}{harm}"
  })

  "{towns.join("; ")}; {outcome.power()} power"
}
