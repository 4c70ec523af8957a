// Plays whole years at random, and checks them against a timetable that knows nothing of reaches.
import random { Rng }
import ./advice { advise }
import ./cards { Card }
import ./game { Game }
import ./gates { Gate, Plan }
import ./last_heart { certain_harms, throws_year_away }
import ./preview { preview }
import ./weather { Climate }

pub data Shipment { week: Int, gate: Gate, cards: List<Card> }
pub data Totals { alderford: Int = 0, saltmouth: Int = 0, power: Int = 0 }

pub fn totals_in(week: Int, shipments: [Shipment], is_dry: Bool) -> Totals {
  var totals = Totals {}
  for shipment in shipments {
    ranks = shipment.cards.sum(card => card.rank())
    match (shipment.gate, week - shipment.week) {
      (:pairs, 0) | (:runs, 0) | (:runs, 1) => totals.power += if is_dry {
        ranks * 2
      } else {
        ranks
      }
      (:pairs, 1) | (:runs, 2) => totals.alderford += shipment.cards.size
      (:pairs, 3) | (:runs, 4) | (:suit, 2) => totals.saltmouth += shipment.cards.size
      else => continue
    }
  }

  totals
}

// Mostly follows the advice, so that years last, and sometimes blunders, so that towns flood.
pub fn choose_plan(game: Game, edit rng: Rng) -> Plan {
  var plan = advise(game)
  if game.status() != :playing or rng.chance(0.7) { return plan }
  for _ in 0..20 {
    var blunder = plan
    blunder.load(Gate.all[rng.below(3)], rng.sample(game.lake(), 2 + rng.below(5)))
    if game.refusal(blunder) is none { plan = blunder }
  }

  plan
}

// Counts the floods that the shipments are bound to cause, and the thirst in the first few weeks.
fn harms_due(game: Game, shipments: [Shipment], thirsty_weeks: Int) -> Int {
  var harms = 0
  for ahead in 0..5 {
    week = game.week() + ahead
    is_dry = game.season_in(week) == :dry
    totals = totals_in(week, shipments, is_dry)
    harms += Int(totals.alderford > 4) + Int(totals.saltmouth > 5)
    harms += Int(ahead < thirsty_weeks and is_dry and totals.alderford < 2)
  }

  harms
}

fn check_year(climate: Climate, seed: Int) -> Game {
  var game = Game(climate, seed), rng = random.new(seed), shipments = List<Shipment>()
  var harms = 0, power = 0, questions = 0
  while not game.is_over() {
    (week, held, plan) = (game.week(), game.lake().size, choose_plan(game, edit rng))
    unavoidable = harms_due(game, shipments, 1)
    for gate in Gate.all {
      shipments.push(Shipment { week, gate, cards: plan.cards_at(gate) })
    }

    certain = harms_due(game, shipments, 2)
    expect certain_harms(game, plan).size == certain
    expect throws_year_away(game, plan) == (unavoidable < 3 - harms <= certain)
    questions += Int(throws_year_away(game, plan))

    for ahead, outcome in preview(game, plan) {
      shown = Totals {
        alderford: outcome.arriving(:alderford),
        saltmouth: outcome.arriving(:saltmouth),
        power: outcome.power(),
      }

      expect shown == totals_in(week + ahead, shipments, game.season_in(week + ahead) == :dry)
    }

    is_dry = game.season_in(week) == :dry
    totals = totals_in(week, shipments, is_dry)
    harms += Int(totals.alderford > 4)
      + Int(totals.saltmouth > 5)
      + Int(is_dry and totals.alderford < 2)
    power += totals.power
    game.end_week(plan)
    expect (game.hearts(), game.power()) == (max(0, 3 - harms), power)
    expect game.lake().size == held - plan.gates.size + (game.rain_in(week + 1) else 0)
  }

  if game.status() != :overflowed { expect questions == Int(game.status() == :dismissed) }
  game
}

test "previews, questions, hearts, power and rain all match the timetable, however a year ends" {
  set_time_limit(120s)
  var endings = Set<Text>()
  for climate in Climate.all {
    for seed in 1..=15 { endings.add(check_year(climate, seed).status().name) }
  }

  expect endings.has("survived") and endings.has("dismissed") and endings.has("overflowed")
}
