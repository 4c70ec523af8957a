// What will happen downstream if a plan is released now, and nothing is released after it.
import ./cards { Card }
import ./game { Game }
import ./gates { Plan }
import ./outcome { Outcome }
import ./valley { Place, Reach, Town, downstream, longest_journey }
import ./water { next_place, same_cards_have_same_count }

// Returns this week's outcome, and then one for each week that the water could still be traveling.
pub fn preview(game: Game, plan: Plan) -> List<Outcome> {
  claim result.size == longest_journey
  claim every ahead, outcome in result { is_foreseen(outcome, game, plan, ahead) }

  // Nothing arrives anywhere after the last week that's shown.
  claim every card: Card {
    downstream(result[longest_journey - 1].water.place_of(card)) is not :river(_)
  }

  var water = game.water, outcomes = List<Outcome>()
  water.flow(plan)
  for ahead in 0..longest_journey {
    invariant outcomes.size == ahead
    invariant every card: Card { water.place_of(card) == place_ahead(game, plan, card, ahead) }

    outcomes.push(Outcome { season: game.season_in(game.week() + ahead), water })
    water.flow(Plan {})
  }

  outcomes
}

// Every card is in the preview, whether it's about to be released or is already traveling.
spec fn is_foreseen(outcome: Outcome, game: Game, plan: Plan, ahead: Int) -> Bool {
  outcome.season == game.season_in(game.week() + ahead) and every card: Card {
    outcome.water.place_of(card) == place_ahead(game, plan, card, ahead)
  }
}

spec fn place_ahead(game: Game, plan: Plan, card: Card, ahead: Int) -> Place {
  drifted(next_place(game.water.place_of(card), card, plan), ahead)
}

spec fn drifted(place: Place, weeks: Int) -> Place {
  if weeks <= 0 { place } else { downstream(drifted(place, weeks - 1)) }
}

// The same season, and the same cards in every reach.
pub spec fn agree(a: Outcome, b: Outcome) -> Bool {
  a.season == b.season and every card: Card {
    every reach: Reach {
      (a.water.place_of(card) == :river(reach)) == (b.water.place_of(card) == :river(reach))
    }
  }
}

// When the week ends, it goes as the preview said, and whatever rain falls, the rest of the preview
// still stands.
pub proof fn the_preview_comes_true(before: Game, plan: Plan, after: Game) {
  require after.follows(before, plan)

  spec shown = preview(before, plan)
  claim agree(after.past[before.week()], shown[0])
  claim every ahead in 1..longest_journey {
    agree(preview(after, Plan {})[ahead - 1], shown[ahead])
  }
}

// So a town floods in a week just when that week's preview said that it would.
pub proof fn agreeing_weeks_flood_alike(a: Outcome, b: Outcome, town: Town) {
  require agree(a, b)
  claim a.arriving(town) == b.arriving(town) and a.floods(town) == b.floods(town)

  same_cards_have_same_count(a.water, b.water, :river(town.reach))
}
