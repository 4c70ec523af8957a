// What's saved between visits. It has the moves and not the position, and the game is played again
// from them, so nothing that's stored can put the game in a state that the rules don't allow.
import json { Json }
import ./cards { Card, CardId }
import ./game { Game }
import ./gates { Gate, Plan }
import ./weather { Climate, YearNumber }

pub data Release { card: CardId, gate: Gate }

// The best year that's been survived in a climate. Stars count first, and then power.
pub data Best { climate: Climate, stars: Int, power: Int }

pub data Record {
  climate: Climate,
  year: YearNumber,
  moves: List<List<Release>> = [],
  bests: List<Best> = [],
}

pub Release is Json
pub Best is Json
pub Record is Json

// Stops at the first move that the rules refuse, which only a damaged record can have.
pub fn Record.replay(self) -> Game {
  var game = Game(@climate, @year)
  for move in @moves {
    plan = Plan { gates: Map.of(move, release => (Card { id: release.card }, release.gate)) }
    game.end_week(plan) catch _ { return game }
  }

  game
}

pub fn Record.start(edit self, climate: Climate, year: YearNumber) {
  self = Record { climate, year, bests: @bests }
}

// `seen` is the record whose game the plan was previewed on. This does nothing if another tab has
// changed the record since, or if the game refuses the plan.
pub fn Record.end_week(edit self, seen: Record, plan: Plan) {
  if self != seen { return }
  var game = @replay()
  week = game.week()
  game.end_week(plan) catch _ { return }
  @moves = @moves[..week] + [plan.gates.map((card, gate) => Release { card: card.id, gate })]
  if game.status() == :survived { @note_result(game) }
}

pub fn Record.best_in(self, climate: Climate) -> Best? {
  @bests.first_where(best => best.climate == climate)
}

fn Record.note_result(edit self, game: Game) {
  latest = Best { climate: game.climate, stars: game.stars(), power: game.power() }
  if @best_in(game.climate) is some(best)
      and (best.stars, best.power) >= (latest.stars, latest.power) {
    return
  }

  @bests.retain(best => best.climate != game.climate)
  @bests.push(latest)
}
