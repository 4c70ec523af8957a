// Choosing a climate and a year to play.
import widgets/dialog
import ../links
import ../rules/weather { Climate, YearNumber, last_year }
import ../session

table blurb(climate: Climate) -> Str {
  :gentle  => "7 wet weeks and 4 dry ones, with room to learn."
  :stormy  => "9 wet weeks with two more storms, and 5 dry ones."
  :monsoon => "10 weeks of deluge, and then 6 of drought."
}

pub view YearDialog(on.close) {
  var climate = links.invitation?.climate else session.game.climate
  var year: YearNumber? = links.invitation?.year else (1 + Random.below(last_year))

  fn begin() {
    if session.start(@climate, @year else return) { on.close() }
  }

  <dialog.Dialog aria-label="A new year" on.close={on.close()}>
    <form on.submit={begin()}>
      <h2>
        if links.invitation is none { "A new year" } else { "You've been challenged" }
      </h2>
      <fieldset>
        <legend>"Climate"</legend>
        for choice in Climate.all {
          <label class="climate">
            <input
              type="radio"
              name="climate"
              aria-label={choice.label}
              checked={@climate == choice}
              on.change={@climate = choice}
            />
            <span>
              <b>{choice.label}</b>
              if session.record.best_in(choice) is some(best) {
                <span class="best">
                  "Best: {best.stars.with_noun("star", "stars")}, {best.power} power"
                </span>
              }
              <small>{blurb(choice)}</small>
            </span>
          </label>
        }
      </fieldset>
      <label>
        "Year"
        <input inputmode="numeric" aria-label="Year" value={edit @year}/>
        <small>
          "From 1 to {last_year}. In one climate, a year always has the same weather and opening hand."
        </small>
      </label>
      if session.game.is_under_way() {
        <p class="warning">"This gives up the year that you're playing."</p>
      }
      <footer>
        <button type="button" on.click={on.close()}>"Cancel"</button>
        <button class="primary" disabled={@year is none}>"Begin"</button>
      </footer>
    </form>
  </dialog.Dialog>
}
