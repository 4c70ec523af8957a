// What the player should be warned of before ending a week.
import ./game { Game, lake_capacity }
import ./gates { Plan }
import ./preview { preview }
import ./valley { Town }

pub type Danger =
  | will_overflow(excess: Int)
  | may_overflow(excess: Int)
  | flood(town: Town, week: Int)
  | thirst(town: Town, week: Int)

// A pair reaches Alderford a week after it's released, and a run two weeks after. So thirst that's
// further off than this is no concern of this week's release.
const thirst_horizon = 2

// By how many cards the heaviest rain in next week's forecast would overfill the lake.
pub fn worst_excess(game: Game, plan: Plan) -> Int {
  claim result == game.water.count_bound_for(:lake, plan) + game.next_sky().most - lake_capacity

  var water = copy game.water
  water.flow(plan)
  water.count_in(:lake) + game.next_sky().most - lake_capacity
}

// The lake never overflows without warning.
pub proof fn the_forecast_can_be_trusted(before: Game, plan: Plan, after: Game) {
  require after.follows(before, plan)
  claim if worst_excess(before, plan) <= 0 { after.status() != :overflowed }
}

// Returns the dangers with the most pressing first.
pub fn dangers(game: Game, plan: Plan) -> List<Danger> {
  var found = List<Danger>()
  excess = worst_excess(game, plan)
  if excess > game.next_sky().most - game.next_sky().least {
    found.push(:will_overflow(excess))
  } else if excess > 0 {
    found.push(:may_overflow(excess))
  }

  for ahead, outcome in preview(game, plan) {
    week = game.week() + ahead
    for town in Town.all {
      if outcome.floods(town) { found.push(:flood(town, week)) }
      if outcome.parches(town) and ahead <= thirst_horizon { found.push(:thirst(town, week)) }
    }
  }

  found
}
