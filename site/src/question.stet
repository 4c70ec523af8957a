// The question before a risky release: which one is due, what it says, and asking it.
import widgets/dialog
import ./rules/career { amends_price }
import ./rules/dangers { Danger }
import ./rules/game { Game }
import ./rules/gates { Plan }
import ./rules/last_heart { certain_harms, loses_despite_amends_first, loses_to_certain_harms }
import ./rules/preview { preview }
import ./rules/record { Record }
import ./views/wording { warn_of }

pub type Cause = certain_harms | dry_weeks

pub type Topic = loss(cause: Cause, can_amend_first: Bool) | need_for_amends | overflow

// There's only ever one question, so one about the last heart gives the lake's danger too.
pub data Question { topic: Topic, could_overflow: Bool }

// `seen` is the record that the player was shown. This is none if there's nothing to ask.
pub fn choose(seen: Record, release: Plan) -> Question? {
  could_overflow = seen.could_overflow(release)
  topic: Topic = if seen.throws_year_away(release) {
    loss_by(seen.replay(), release)
  } else if seen.counts_on_amends(release) {
    :need_for_amends
  } else if could_overflow {
    :overflow
  } else {
    return none
  }

  Question { topic, could_overflow }
}

fn loss_by(game: Game, release: Plan) -> Topic {
  :loss(
    cause: if loses_to_certain_harms(game, release) { :certain_harms } else { :dry_weeks },
    can_amend_first: not loses_despite_amends_first(game, preview(game, release)),
  )
}

// Returns whether the player said yes.
pub fn ask(seen: Record, release: Plan, question: Question) -> Bool {
  claim if result { dialog.confirm returned true }

  await dialog.confirm(
    title(question.topic),
    detail: paragraphs(question, seen.replay(), release).join("\n\n"),
    accept: if question.topic is :loss(_, _) { "Lose the year" } else { "Risk it" },
    decline: "Go back",
    is_destructive: true,
  )
}

fn title(topic: Topic) -> Str {
  match topic {
    :loss(_, _) => "Give up your last heart?"
    :need_for_amends => "Risk your last heart?"
    :overflow => "Risk an overflow?"
  }
}

fn paragraphs(question: Question, game: Game, release: Plan) -> List<Text> {
  about_heart: List<Text> = match question.topic {
    :loss(cause, can_amend_first) => explain_loss(game, release, cause, can_amend_first)
    :need_for_amends => [explain_need_for_amends(game, release)]
    :overflow => []
  }

  if not question.could_overflow { return about_heart }
  lead_in = if about_heart.is_empty() { "" } else { "The lake could overflow first. " }
  about_heart + ["{lead_in}{explain_overflow(game, release)}"]
}

fn explain_overflow(game: Game, release: Plan) -> Text {
  (keeping, sky) = (game.lake().size - release.gates.size, game.next_sky())
  "You're keeping {keeping} cards, and next week brings {sky.least} to {sky.most} more. "
    + "If the lake holds more than {game.works.capacity()}, the year is lost."
}

fn explain_loss(game: Game, release: Plan, cause: Cause, can_amend_first: Bool) -> List<Text> {
  reason = match cause {
    :certain_harms => blame_certain_harms(game, release)
    :dry_weeks => blame_dry_weeks(game, release)
  }

  verdict = "The year will be lost. {reason}"
  if not can_amend_first { return [verdict] }
  [verdict, "Going back to make amends first, for {amends_price}, would leave you a heart."]
}

fn explain_need_for_amends(game: Game, release: Plan) -> Text {
  doubt = if game.is_rainless() { "" } else { "Even that may not be enough. " }
  "The year will be lost unless you make amends in time, for {amends_price}. {doubt}"
    + blame_certain_harms(game, release)
}

fn blame_certain_harms(game: Game, release: Plan) -> Text {
  "{hearts_left(game)}, and no later release could prevent this:{list(certain_harms(game, release))}"
}

fn blame_dry_weeks(game: Game, release: Plan) -> Text {
  var words = "{hearts_left(game)}, and no rain is to come. You're keeping too few pairs and runs "
    + "to reach Alderford in time for the dry weeks."
  certain = certain_harms(game, release)
  if not certain.is_empty() {
    words.add("\n\nNo later release could prevent this:{list(certain)}")
  }

  words
}

fn hearts_left(game: Game) -> Text { "You have {game.hearts().with_noun("heart", "hearts")} left" }

// Each harm has a line of its own.
fn list(certain: [Danger]) -> Text { certain.map(harm => "\n{warn_of(harm)}").join("") }
