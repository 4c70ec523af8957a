// Choosing a year or a career to play.
import widgets/dialog
import ../links
import ../rules/record { Setup }
import ../rules/weather { Climate, YearNumber, last_year }
import ../session
import ./wording { sum_up }

table blurb(climate: Climate) -> Str {
  :gentle  => "7 wet weeks and 4 dry ones, with room to learn."
  :stormy  => "9 wet weeks with two more storms, and 5 dry ones."
  :monsoon => "10 weeks of deluge, and then 6 of drought."
}

// The game that a link names, or else one of the kind that's being played, with a random number.
fn first_offer() -> Setup {
  links.invitation else session.record.setup().with_number(1 + Random.below(last_year))
}

pub view YearDialog(on.close) {
  var setup = first_offer()

  // The field may be blank or out of range, so the setup takes its number only on "Begin".
  var number: YearNumber? = @setup.number()

  live is_career = @setup is :career(_)
  live field = if @is_career { "Career number" } else { "Year" }

  fn begin() {
    chosen = @number else return
    if session.start(@setup.with_number(chosen)) { on.close() }
  }

  <dialog.Dialog aria-label="A new year" on.close={on.close()}>
    <form on.submit={begin()}>
      <h2>
        if links.invitation is none { "A new year" } else { "You've been challenged" }
      </h2>
      <fieldset>
        <legend>"One year's climate, or a career"</legend>
        for climate in Climate.all {
          year = Setup.year(climate, @setup.number())
          <Choice
            label={climate.label}
            about={blurb(climate)}
            best={session.record.best_in(climate)
              .map(best => "{best.stars.with_noun("star", "stars")}, {best.power} power")}
            is_chosen={@setup == year}
            on.choose={@setup = year}
          />
        }
        <Choice
          label="Career"
          about="Five years, with winters in which your power buys works."
          best={session.record.best_career.map(best => sum_up(best))}
          is_chosen={@is_career}
          on.choose={@setup = :career(@setup.number())}
        />
      </fieldset>
      <label>
        {@field}
        <input inputmode="numeric" aria-label={@field} value={edit @number}/>
        <small>
          "From 1 to {last_year}. "
          if @is_career {
            "A career plays the year with its number, and then the next four."
          } else {
            "In one climate, a year always has the same weather and opening hand."
          }
        </small>
      </label>
      if session.record.is_under_way() {
        at_stake = if session.career is none { "year" } else { "career" }
        <p class="warning">"This gives up the {at_stake} that you're playing."</p>
      }
      <footer>
        <button type="button" on.click={on.close()}>"Cancel"</button>
        <button class="primary" disabled={@number is none}>"Begin"</button>
      </footer>
    </form>
  </dialog.Dialog>
}

view Choice(label: Str, about: Str, best: Text?, is_chosen: Bool, on.choose) {
  <label class="climate">
    <input
      type="radio"
      name="climate"
      aria-label={label}
      checked={is_chosen}
      on.change={on.choose()}
    />
    <span>
      <b>{label}</b>
      if best is some(score) { <span class="best">"Best: {score}"</span> }
      <small>{about}</small>
    </span>
  </label>
}
