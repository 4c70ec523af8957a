// What the player should be warned of before ending a week.
import ./game { Game }
import ./gates { Plan }
import ./preview { agreeing_weeks_flood_alike, preview, the_preview_comes_true }
import ./valley { Town }
import ./weather { Sky }

pub type Danger =
  | will_overflow(excess: Int)
  | may_overflow(excess: Int)
  | flood(town: Town, week: Int)
  | thirst(town: Town, week: Int)

// A pair reaches Alderford a week after it's released, and a run two weeks after. So thirst that's
// further off than this is no concern of this week's release.
const thirst_horizon = 2

// Next week's sky, unless this week takes the last heart, after which no rain falls.
fn coming_sky(game: Game, plan: Plan) -> Sky {
  if preview(game, plan)[0].harm() >= game.hearts() { :sun } else { game.next_sky() }
}

// By how many cards the heaviest rain that could come would overfill the lake.
pub fn worst_excess(game: Game, plan: Plan) -> Int {
  claim result
    == game.water.count_bound_for(:lake, plan) + coming_sky(game, plan).most - game.works.capacity()

  var water = copy game.water
  water.flow(plan)
  water.count_in(:lake) + coming_sky(game, plan).most - game.works.capacity()
}

// The lake never overflows without warning.
pub proof fn the_forecast_can_be_trusted(before: Game, plan: Plan, after: Game) {
  require after.follows(before, plan)
  claim if worst_excess(before, plan) <= 0 { after.status() != :overflowed }

  // Nor is it a false alarm when the page says that it will.
  claim every excess: Int {
    if threatens(:will_overflow(excess), before, plan) { after.status() == :overflowed }
  }

  // No rain falls on a keeper who has been dismissed, so none is to be feared.
  claim if after.hearts() == 0 and before.status() == :playing { worst_excess(before, plan) <= 0 }
  claim if after.hearts() > 0 { coming_sky(before, plan) == before.next_sky() }

  // The week does the harm that was previewed, so the preview can tell who'll be dismissed.
  proof the_preview_comes_true(before, plan, after)

  spec (played, shown) = (after.past[before.week()], preview(before, plan)[0])
  proof agreeing_weeks_flood_alike(played, shown, :alderford)
  proof agreeing_weeks_flood_alike(played, shown, :saltmouth)
  prove after.harms() == before.harms() + shown.harm()
}

// The overflows are those that the forecast allows, and the floods are just those in the preview.
pub spec fn threatens(danger: Danger, game: Game, plan: Plan) -> Bool {
  kept = game.water.count_bound_for(:lake, plan)
  (least, most) = (kept + coming_sky(game, plan).least, kept + coming_sky(game, plan).most)
  holds = 12 + game.works.dam
  match danger {
    :will_overflow(excess) => least > holds and excess == most - holds
    :may_overflow(excess) => least <= holds < most and excess == most - holds
    :flood(town, week) =>
      0 <= week - game.week() < 5 and preview(game, plan)[week - game.week()].floods(town)
    :thirst(town, week) =>
      0 <= week - game.week() <= 2 and preview(game, plan)[week - game.week()].parches(town)
  }
}

// The lake comes first, and then the weeks in turn. No two dangers tie, so none is listed twice.
spec fn urgency(danger: Danger, game: Game) -> Int {
  match danger {
    :will_overflow(_) | :may_overflow(_) => -1
    :flood(town, week) => (week - game.week()) * 4 + Int(town) * 2
    :thirst(town, week) => (week - game.week()) * 4 + Int(town) * 2 + 1
  }
}

// Returns the dangers with the most pressing first.
pub fn dangers(game: Game, plan: Plan) -> List<Danger> {
  // No danger goes unmentioned, and none is made up.
  claim every danger: Danger { result.has(danger) == threatens(danger, game, plan) }
  claim every later in 0..result.size {
    every earlier in 0..later {
      urgency(result[earlier], game) < urgency(result[later], game)
    }
  }

  var found = List<Danger>()
  (excess, sky) = (worst_excess(game, plan), coming_sky(game, plan))
  if excess > sky.most - sky.least {
    found.push(:will_overflow(excess))
  } else if excess > 0 {
    found.push(:may_overflow(excess))
  }

  for ahead, outcome in preview(game, plan) {
    week = game.week() + ahead
    for town in Town.all {
      if outcome.floods(town) { found.push(:flood(town, week)) }
      if outcome.parches(town) and ahead <= thirst_horizon { found.push(:thirst(town, week)) }
    }
  }

  found
}
