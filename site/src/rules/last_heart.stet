// When a release is sure to take the last heart, and when it's too late to save it.
import ./dangers { Danger, dangers }
import ./game { Game }
import ./gates { Plan }
import ./outcome { Outcome }
import ./preview { preview }
import ./valley { Town }

// Later releases can only add to a flood. But the next one can't reach Alderford for two weeks, so
// thirst is certain this week and next, and can be prevented after that.
const certain_weeks = 2

// Counts every flood, and the thirst in the first few weeks.
pub fn count_harms(outcomes: [Outcome], first_weeks: Int) -> Int {
  floods = outcomes.sum(outcome => Town.all.count(town => outcome.floods(town)))
  floods + outcomes[..first_weeks].count(outcome => outcome.parches(:alderford))
}

// Whether the harms that no release can prevent are enough to take the last heart.
pub fn is_past_saving(game: Game) -> Bool {
  count_harms(preview(game, Plan {}), 1) >= game.hearts()
}

// Whether this is the release that makes the loss of the last heart certain.
pub fn throws_year_away(game: Game, plan: Plan) -> Bool {
  count_harms(preview(game, plan), certain_weeks) >= game.hearts() and not is_past_saving(game)
}

// The harms that no later release could prevent, with the earliest first.
pub fn certain_harms(game: Game, plan: Plan) -> List<Danger> {
  dangers(game, plan).filter(danger => match danger {
    :flood(_, _) => true
    :thirst(_, week) => week - game.week() < certain_weeks
    :will_overflow(_) | :may_overflow(_) => false
  })
}
