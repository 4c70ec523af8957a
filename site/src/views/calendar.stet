// The year at a glance: the rain that fell in past weeks, and the forecast for the rest.
import ../rules/weather { Season }
import ../session
import ./skies { SkyIcon, rain_range }

pub view Calendar() {
  live year =
    session.career.map(career => career.year_number(career.stage())) else session.record.year

  <section class="calendar" aria-label="The year's weather">
    for season in [Season.wet, Season.dry] {
      weeks = session.game.weeks_of(season)
      <div class="season season-{season.name}" style.flex-grow="{weeks.size}">
        <h2>
          {season.label}
          if season == :wet {
            <span class="year">" · {session.game.climate.label} year {@year}"</span>
          } else {
            <span>" · mills pay double"</span>
          }
        </h2>
        <ol>
          for week in weeks { <WeekTile week={week}/> }
        </ol>
      </div>
    }
  </section>
}

view WeekTile(week: Int) {
  live sky = session.game.sky_in(week)
  live rain = if session.game.rain_in(week) is some(fallen) { "{fallen}" } else { rain_range(@sky) }
  live spoken_rain =
    session.game.rain_in(week).map(fallen => fallen.with_noun("card", "cards")) else "{@rain} cards"

  <li
    class="sky-{@sky.name}"
    class.past={week < session.game.week_reached()}
    class.harmed={session.game.past.get(week) is some(outcome) and outcome.harm() > 0}
    aria-current={if week == session.game.week_reached() { "step" } else { none }}
    aria-label="Week {week + 1}: {@sky.label}, {@spoken_rain}"
    data-tip="Week {week + 1}: {@sky.label}"
  >
    <span class="week">"{week + 1}"</span>
    <SkyIcon sky={@sky}/>
    <span class="rain">{@rain}</span>
  </li>
}
