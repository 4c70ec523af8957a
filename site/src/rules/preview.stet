// What will happen downstream if a plan is released now, and nothing is released after it.
import ./cards { Card }
import ./game { Game }
import ./gates { Plan }
import ./outcome { Outcome }
import ./valley { Place, Reach, Town, downstream, longest_journey }
import ./water {
  more_cards_count_for_more, next_place, no_cards_count_for_nothing, same_cards_have_same_count,
}

// Returns this week's outcome, and then one for each week that the water could still be traveling.
pub fn preview(game: Game, plan: Plan) -> List<Outcome> {
  claim result.size == longest_journey
  claim every ahead, outcome in result { is_foreseen(outcome, game, plan, ahead) }

  // Nothing arrives anywhere after the last week that's shown.
  claim every card: Card {
    downstream(result[longest_journey - 1].water.place_of(card)) is not :river(_)
  }

  var water = game.water, outcomes = List<Outcome>()
  water.flow(plan)
  for ahead in 0..longest_journey {
    invariant outcomes.size == ahead
    invariant every card: Card { water.place_of(card) == place_ahead(game, plan, card, ahead) }

    outcomes.push(Outcome { season: game.season_in(game.week() + ahead), water, works: game.works })
    water.flow(Plan {})
  }

  outcomes
}

// Every card is in the preview, whether it's about to be released or is already traveling.
spec fn is_foreseen(outcome: Outcome, game: Game, plan: Plan, ahead: Int) -> Bool {
  outcome.season == game.season_in(game.week() + ahead)
    and outcome.works == game.works
    and every card: Card {
      outcome.water.place_of(card) == place_ahead(game, plan, card, ahead)
    }
}

spec fn place_ahead(game: Game, plan: Plan, card: Card, ahead: Int) -> Place {
  drifted(next_place(game.water.place_of(card), card, plan), ahead)
}

spec fn drifted(place: Place, weeks: Int) -> Place {
  if weeks <= 0 { place } else { downstream(drifted(place, weeks - 1)) }
}

// The same season and works, and the same cards in every reach.
pub spec fn agree(a: Outcome, b: Outcome) -> Bool {
  a.season == b.season and a.works == b.works and every card: Card {
    every reach: Reach {
      (a.water.place_of(card) == :river(reach)) == (b.water.place_of(card) == :river(reach))
    }
  }
}

// When the week ends, it goes as the preview said, and whatever rain falls, the rest of the preview
// still stands.
pub proof fn the_preview_comes_true(before: Game, plan: Plan, after: Game) {
  require after.follows(before, plan)

  spec shown = preview(before, plan)
  claim agree(after.past[before.week()], shown[0])
  claim every ahead in 1..longest_journey {
    agree(preview(after, Plan {})[ahead - 1], shown[ahead])
  }
}

// So a town floods in a week just when that week's preview said that it would.
pub proof fn agreeing_weeks_flood_alike(a: Outcome, b: Outcome, town: Town) {
  require agree(a, b)
  claim a.arriving(town) == b.arriving(town) and a.floods(town) == b.floods(town)

  same_cards_have_same_count(a.water, b.water, :river(town.reach))
}

// No release holds back water that's already traveling, or reaches a town in its own week.
pub proof fn a_release_only_adds_water(game: Game, plan: Plan, ahead: Int, town: Town) {
  require 0 <= ahead < longest_journey

  spec shut = preview(game, Plan {})[ahead]
  spec shown = preview(game, plan)[ahead]
  claim shut.arriving(town) <= shown.arriving(town)
  claim if ahead == 0 { shut.arriving(town) == shown.arriving(town) }

  more_cards_count_for_more(shut.water, shown.water, :river(town.reach))
  if ahead == 0 {
    more_cards_count_for_more(shown.water, shut.water, :river(town.reach))
  }
}

// Only pairs add to Alderford's water next week, only runs the week after, and nothing later.
pub proof fn only_pairs_and_runs_reach_alderford(game: Game, plan: Plan, ahead: Int) {
  require 0 <= ahead < longest_journey

  spec (shown, shut) = (preview(game, plan)[ahead], preview(game, Plan {})[ahead])
  spec is_spared = (ahead != 1 or plan.cards_at(:pairs).is_empty())
    and (ahead != 2 or plan.cards_at(:runs).is_empty())
  claim if is_spared { shown.arriving(:alderford) == shut.arriving(:alderford) }

  if is_spared {
    same_cards_have_same_count(shown.water, shut.water, :river(:alderford))
  }
}

// With the gates shut, nothing arrives from empty rivers, or as late as the preview's last week.
pub proof fn shut_gates_leave_towns_dry(game: Game, ahead: Int, town: Town) {
  require 0 <= ahead < longest_journey
  require ahead == longest_journey - 1 or game.water.count_in_rivers() == 0
  claim preview(game, Plan {})[ahead].arriving(town) == 0

  no_cards_count_for_nothing(preview(game, Plan {})[ahead].water, :river(town.reach))
}
