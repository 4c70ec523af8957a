// The words for harms, dangers and scores, which several parts of the page share.
import ../rules/career { Score }
import ../rules/dangers { Danger }
import ../rules/outcome { Outcome }
import ../rules/valley { Town }

pub fn harms(outcome: Outcome) -> List<Text> {
  floods = Town.all.filter(town => outcome.floods(town)).map(town => "{town.label} flooded")
  thirsts = Town.all.filter(town => outcome.parches(town)).map(town => "{town.label} went thirsty")
  floods + thirsts
}

pub fn warn_of(danger: Danger) -> Text {
  match danger {
    :will_overflow(excess) => "The lake will overflow. Release {excess} more to be safe."
    :may_overflow(excess) => "The lake may overflow. Release {excess} more to be safe."
    :flood(town, week) => "{town.label} floods in week {week + 1}."
    :thirst(town, week) => "{town.label} has no water coming for week {week + 1}."
  }
}

pub fn sum_up(score: Score) -> Text {
  "{score.years.with_noun("year", "years")} survived, {score.stars.with_noun("star", "stars")} "
    + "and a purse of {score.purse.with_commas()}"
}
