// Sentences about the weeks that have been played, and the dangers to come.
import ../rules/career { Score, amends_price }
import ../rules/dangers { Danger }
import ../rules/game { Game }
import ../rules/gates { Plan }
import ../rules/last_heart { certain_harms, loses_despite_amends_first, loses_to_certain_harms }
import ../rules/outcome { Outcome }
import ../rules/preview { preview }
import ../rules/valley { Town }
import ../rules/works { Work, Works }

pub fn harms(outcome: Outcome) -> List<Text> {
  floods = Town.all.filter(town => outcome.floods(town)).map(town => "{town.label} flooded")
  thirsts = Town.all.filter(town => outcome.parches(town)).map(town => "{town.label} went thirsty")
  floods + thirsts
}

// What happened when the last week ended.
pub fn recap(game: Game) -> Text {
  outcome = game.latest()
  var sentences = harms(outcome).map(harm => "{harm}!")
  if outcome.power() > 0 { sentences.push("The mills made {outcome.power()}.") }
  rain = game.rain_in(game.week()) else panic("only a game that goes on has a recap")
  sentences.push(
    if rain == 0 { "No rain fell." } else { "Rain dealt {rain.with_noun("card", "cards")}." }
  )
  sentences.join(" ")
}

pub fn warn_of(danger: Danger) -> Text {
  match danger {
    :will_overflow(excess) => "The lake will overflow. Release {excess} more to be safe."
    :may_overflow(excess) => "The lake may overflow. Release {excess} more to be safe."
    :flood(town, week) => "{town.label} floods in week {week + 1}."
    :thirst(town, week) => "{town.label} has no water coming for week {week + 1}."
  }
}

pub fn explain_risk(game: Game, plan: Plan) -> Text {
  (keeping, sky) = (game.lake().size - plan.gates.size, game.next_sky())
  "You're keeping {keeping} cards, and next week brings {sky.least} to {sky.most} more. "
    + "If the lake holds more than {game.works.capacity()}, the year is lost."
}

pub fn explain_loss(game: Game, plan: Plan) -> Text {
  reason = if loses_to_certain_harms(game, plan) {
    blame_certain_harms(game, plan)
  } else {
    blame_dry_weeks(game, plan)
  }

  var words = "The year will be lost. {reason}"
  if not loses_despite_amends_first(game, preview(game, plan)) {
    words.add("\n\nGoing back to make amends first, for {amends_price}, would leave you a heart.")
  }

  words
}

pub fn explain_need_for_amends(game: Game, plan: Plan) -> Text {
  doubt = if game.is_rainless() { "" } else { "Even that may not be enough. " }
  "The year will be lost unless you make amends in time, for {amends_price}. {doubt}"
    + blame_certain_harms(game, plan)
}

fn blame_certain_harms(game: Game, plan: Plan) -> Text {
  "{hearts_left(game)}, and no later release could prevent this:{list(certain_harms(game, plan))}"
}

fn blame_dry_weeks(game: Game, plan: Plan) -> Text {
  var words = "{hearts_left(game)}, and no rain is to come. You're keeping too few pairs and runs "
    + "to reach Alderford in time for the dry weeks."
  certain = certain_harms(game, plan)
  if not certain.is_empty() {
    words.add("\n\nNo later release could prevent this:{list(certain)}")
  }

  words
}

fn hearts_left(game: Game) -> Text { "You have {game.hearts().with_noun("heart", "hearts")} left" }

// Each harm has a line of its own.
fn list(certain: [Danger]) -> Text { certain.map(harm => "\n{warn_of(harm)}").join("") }

pub fn sum_up(score: Score) -> Text {
  "{score.years.with_noun("year", "years")} survived, {score.stars.with_noun("star", "stars")} "
    + "and a purse of {score.purse.with_commas()}"
}

pub fn list_works(works: Works) -> Text {
  names = Work.all.filter(work => works.level(work) > 0).map(work => {
    if works.level(work) == 1 { "{work.label}" } else { "{work.label} (twice)" }
  })

  if names.is_empty() { "none" } else { names.join(", ") }
}
