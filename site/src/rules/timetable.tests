// Plays whole years at random, and checks them against a timetable that knows nothing of reaches.
import random
import ./cards { Card }
import ./every_way { hopes }
import ./game { Game }
import ./gates { Gate, Plan }
import ./last_heart { certain_harms, counts_on_amends, is_beyond_saving, throws_year_away }
import ./preview { preview }
import ./variety { choose_plan, numbered_works }
import ./weather { Climate }
import ./works { Works }

pub data Shipment { week: Int, gate: Gate, cards: List<Card> }
pub data Totals { alderford: Int = 0, saltmouth: Int = 0, power: Int = 0 }

pub fn totals_in(week: Int, shipments: [Shipment], is_dry: Bool, works: Works) -> Totals {
  var totals = Totals {}
  for shipment in shipments {
    earned = shipment.cards.sum(card => card.rank()) * (if is_dry { 2 } else { 1 })
    match (shipment.gate, week - shipment.week) {
      (:pairs, 0) | (:runs, 0) | (:runs, 1) => totals.power += earned
      (:suit, 0) if works.has_marsh_mill => totals.power += earned
      (:pairs, 1) | (:runs, 2) => totals.alderford += shipment.cards.size
      (:pairs, 3) | (:runs, 4) | (:suit, 2) => totals.saltmouth += shipment.cards.size
      else => continue
    }
  }

  totals
}

fn Totals.floods(self, works: Works) -> Int {
  Int(@alderford > 4 + works.alderford_levee) + Int(@saltmouth > 5 + works.saltmouth_levee)
}

// Counts the floods that the shipments are bound to cause, and the thirst in the first few weeks.
fn harms_due(game: Game, shipments: [Shipment], thirsty_weeks: Int) -> Int {
  var harms = 0
  for ahead in 0..5 {
    week = game.week() + ahead
    is_dry = game.season_in(week) == :dry
    totals = totals_in(week, shipments, is_dry, game.works)
    harms += totals.floods(game.works)
    harms += Int(ahead < thirsty_weeks and is_dry and totals.alderford < 2)
  }

  harms
}

// Whether a keeper would live through those harms, by making amends at the first chance. Those of
// this week come too late for a release that's being played.
fn outlives(game: Game, shipments: [Shipment], is_releasing: Bool) -> Bool {
  var hearts = game.hearts(), can_pay = game.amends == :affordable
  for ahead in 0..5 {
    week = game.week() + ahead
    if can_pay and hearts < 3 and week < game.week_count() and not (is_releasing and ahead == 0) {
      (hearts, can_pay) = (hearts + 1, false)
    }

    is_dry = game.season_in(week) == :dry
    totals = totals_in(week, shipments, is_dry, game.works)
    hearts -= totals.floods(game.works)
    hearts -= Int(ahead <= Int(is_releasing) and is_dry and totals.alderford < 2)
    if hearts <= 0 { return false }
  }

  true
}

fn check_year(
  climate: Climate,
  seed: Int,
  works: Works = Works {},
  first_hearts: Int = 3,
  has_purse: Bool = false,
) -> Game {
  var game =
    Game(climate, seed, works: works, first_hearts: first_hearts, affords_amends: has_purse)
  var rng = random.new(seed), shipments = List<Shipment>()
  var hearts = first_hearts, harms = 0, power = 0, questions = 0
  var was_left_hope = true, is_lost_to_rain = false
  while not game.is_over() {
    is_offered = has_purse and hearts == first_hearts and hearts - harms < 3
    expect game.can_make_amends() == (is_offered and game.week() < game.week_count())
    if game.can_make_amends() and rng.chance(0.2) {
      game.make_amends()
      hearts += 1
    }

    (week, held, plan) = (game.week(), game.lake().size, choose_plan(game, edit rng))
    (unavoidable, outlived) = (harms_due(game, shipments, 1), outlives(game, shipments, false))
    for gate in Gate.all {
      shipments.push(Shipment { week, gate, cards: plan.cards_at(gate) })
    }

    certain = harms_due(game, shipments, 2)
    expect certain_harms(game, plan).size == certain
    (is_staked, searched) = (unavoidable < hearts - harms <= certain, hopes(game, plan))
    (had_hope, has_hope) = searched else (outlived, outlives(game, shipments, true))
    if not has_purse and searched is none { expect throws_year_away(game, plan) == is_staked }
    expect is_beyond_saving(game) == not had_hope
    expect throws_year_away(game, plan) == (had_hope and not has_hope)
    expect counts_on_amends(game, plan) == (is_staked and has_hope)
    questions += Int(throws_year_away(game, plan))

    // Between two weeks, only the last rain can take away hope.
    if had_hope != was_left_hope {
      expect not had_hope and searched is not none and game.sky_in(week) != :sun
      is_lost_to_rain = true
    }

    was_left_hope = has_hope

    for ahead, outcome in preview(game, plan) {
      shown = Totals {
        alderford: outcome.arriving(:alderford),
        saltmouth: outcome.arriving(:saltmouth),
        power: outcome.power(),
      }

      expect shown
        == totals_in(week + ahead, shipments, game.season_in(week + ahead) == :dry, works)
    }

    is_dry = game.season_in(week) == :dry
    totals = totals_in(week, shipments, is_dry, works)
    harms += totals.floods(works) + Int(is_dry and totals.alderford < 2)
    power += totals.power
    game.end_week(plan)
    expect (game.hearts(), game.power()) == (max(0, hearts - harms), power)
    expect game.lake().size == held - plan.gates.size + (game.rain_in(week + 1) else 0)
  }

  if game.status() != :overflowed {
    expect questions + Int(is_lost_to_rain) == Int(game.status() == :dismissed)
  }

  game
}

test "previews, questions, hearts, power and rain all match the timetable, however a year ends" {
  set_time_limit(120s)
  var endings = Set<Text>()
  for climate in Climate.all {
    for seed in 1..=15 { endings.add(check_year(climate, seed).status().name) }
  }

  expect endings.has("survived") and endings.has("dismissed") and endings.has("overflowed")
}

test "they match it too in every valley that can be built, with two hearts or three" {
  set_time_limit(120s)
  var endings = Set<Text>()
  for number in 0..54 {
    for (climate, hearts) in [(Climate.stormy, 2), (:monsoon, 3)] {
      game = check_year(climate, number + 1, works: numbered_works(number), first_hearts: hearts)
      endings.add(game.status().name)
    }
  }

  expect endings.has("survived") and endings.has("dismissed") and endings.has("overflowed")
}

test "they match it too for a keeper who can afford amends, and sometimes makes them" {
  set_time_limit(120s)
  var endings = Set<Text>()
  for seed in 1..=60 {
    for (climate, hearts) in [(Climate.stormy, 2), (:monsoon, 3)] {
      game = check_year(climate, seed, first_hearts: hearts, has_purse: true)
      endings.add("{game.status().name}, {game.amends.name}")
    }
  }

  for status in ["survived", "dismissed", "overflowed"] {
    expect endings.has("{status}, made") and endings.has("{status}, affordable")
  }
}
