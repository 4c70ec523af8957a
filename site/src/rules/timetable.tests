// Plays whole years at random, and checks them against a timetable that knows nothing of reaches.
// Its numbers are its own, so that a slip in the rules doesn't change both.
import random { Rng }
import ./cards { Card }
import ./every_way { can_survive, can_survive_after, has_rain_to_come }
import ./game { Game, Status }
import ./gates { Gate, Plan }
import ./last_heart { certain_harms, counts_on_amends, is_beyond_saving, throws_year_away }
import ./preview { preview }
import ./variety { choose_plan, numbered_works }
import ./weather { Climate }
import ./works { Works }

data Shipment { week: Int, gate: Gate, cards: List<Card> }

// A year's releases so far, from which all that happens downstream is worked out.
pub data Timetable {
  dry_weeks: List<Int>,
  works: Works,
  hearts_given: Int,
  can_pay: Bool = false,
  shipments: List<Shipment> = [],
}

// What the timetable says of one week.
pub data Row { is_dry: Bool, works: Works, alderford: Int = 0, saltmouth: Int = 0, power: Int = 0 }

// What a week's release leaves of the keeper's chance to survive.
pub type Fate = still_open | thrown_away | already_lost

pub fn Row.alderford_limit(self) -> Int { 4 + @works.alderford_levee }

pub fn Row.saltmouth_limit(self) -> Int { 5 + @works.saltmouth_levee }

pub fn Row.floods_alderford(self) -> Bool { @alderford > @alderford_limit() }

pub fn Row.floods_saltmouth(self) -> Bool { @saltmouth > @saltmouth_limit() }

pub fn Row.is_thirsty(self) -> Bool { @is_dry and @alderford < 2 }

fn Row.count_harms(self, with_thirst: Bool = true) -> Int {
  Int(@floods_alderford()) + Int(@floods_saltmouth()) + Int(with_thirst and @is_thirsty())
}

pub fn Timetable.with_release(self, week: Int, plan: Plan) -> Timetable {
  released = Gate.all.map(gate => Shipment { week, gate, cards: plan.cards_at(gate) })
  Timetable { ..self, shipments: @shipments + released }
}

pub fn Timetable.row(self, week: Int) -> Row {
  var row = Row { is_dry: @dry_weeks.has(week), works: @works }
  for shipment in @shipments {
    earned = shipment.cards.sum(card => card.rank()) * (if row.is_dry { 2 } else { 1 })
    match (shipment.gate, week - shipment.week) {
      (:pairs, 0) | (:runs, 0) | (:runs, 1) => row.power += earned
      (:suit, 0) if @works.has_marsh_mill => row.power += earned
      (:pairs, 1) | (:runs, 2) => row.alderford += shipment.cards.size
      (:pairs, 3) | (:runs, 4) | (:suit, 2) => row.saltmouth += shipment.cards.size
      else => continue
    }
  }

  row
}

pub fn Timetable.rows_before(self, week: Int) -> List<Row> {
  List.filled_by(week, earlier => @row(earlier))
}

// This week and the next four, which is as far as any release travels.
pub fn Timetable.rows_from(self, week: Int) -> List<Row> {
  List.filled_by(5, ahead => @row(week + ahead))
}

pub fn Timetable.hearts_before(self, week: Int) -> Int {
  max(0, @hearts_given - @rows_before(week).sum(row => row.count_harms()))
}

pub fn Timetable.power_before(self, week: Int) -> Int { @rows_before(week).sum(row => row.power) }

// Counts the floods that are bound to come, and the thirst in the first few weeks.
fn Timetable.harms_from(self, week: Int, thirsty_weeks: Int) -> Int {
  var harms = 0
  for ahead, row in @rows_from(week) {
    harms += row.count_harms(with_thirst: ahead < thirsty_weeks)
  }

  harms
}

// Whether a keeper would live through those harms, by making amends at the first chance. Those of
// this week come too late for a release that's being played.
fn Timetable.is_outlived(self, game: Game, is_releasing: Bool = false) -> Bool {
  var hearts = @hearts_before(game.week()), can_pay = @can_pay
  for ahead, row in @rows_from(game.week()) {
    is_in_time = game.week() + ahead < game.week_count() and not (is_releasing and ahead == 0)
    if can_pay and hearts < 3 and is_in_time { (hearts, can_pay) = (hearts + 1, false) }
    hearts -= row.count_harms(with_thirst: ahead <= Int(is_releasing))
    if hearts <= 0 { return false }
  }

  true
}

// Judges a release that isn't in the timetable yet. While there's rain to come, only the harms that
// are on their way count. After that, every way of playing on is tried.
pub fn Timetable.fate_of(self, game: Game, plan: Plan) -> Fate {
  (was_open, stays_open) = if has_rain_to_come(game) {
    (@is_outlived(game), @with_release(game.week(), plan).is_outlived(game, is_releasing: true))
  } else {
    (can_survive(game), can_survive_after(game, plan))
  }

  match (was_open, stays_open) {
    (true, true) => :still_open
    (true, false) => :thrown_away
    (false, false) => :already_lost
    (false, true) => panic("no release brings back a year that's lost")
  }
}

fn check_last_heart(game: Game, plan: Plan, timetable: Timetable, fate: Fate) {
  expect is_beyond_saving(game) == (fate == :already_lost)
  expect throws_year_away(game, plan) == (fate == :thrown_away)

  week = game.week()
  certain = timetable.with_release(week, plan).harms_from(week, 2)
  expect certain_harms(game, plan).size == certain

  stakes_last_heart = timetable.harms_from(week, 1) < timetable.hearts_before(week) <= certain
  expect counts_on_amends(game, plan) == (stakes_last_heart and fate == :still_open)
  if not timetable.can_pay and has_rain_to_come(game) {
    expect throws_year_away(game, plan) == stakes_last_heart
  }
}

fn check_preview(game: Game, plan: Plan, coming: [Row]) {
  for ahead, outcome in preview(game, plan) {
    expect outcome.arriving(:alderford) == coming[ahead].alderford
    expect outcome.arriving(:saltmouth) == coming[ahead].saltmouth
    expect outcome.power() == coming[ahead].power
  }
}

fn sometimes_make_amends(edit game: Game, edit timetable: Timetable, edit rng: Rng) {
  lacks_a_heart = timetable.hearts_before(game.week()) < 3
  expect game.accepts_amends()
    == (timetable.can_pay and lacks_a_heart and game.week() < game.week_count())
  if game.accepts_amends() and rng.chance(0.2) {
    game.make_amends()
    timetable.hearts_given += 1
    timetable.can_pay = false
  }
}

fn end_and_check_week(edit game: Game, plan: Plan, timetable: Timetable) {
  (next, kept) = (game.week() + 1, game.lake().size - plan.gates.size)
  game.end_week(plan)
  expect game.hearts() == timetable.hearts_before(next)
  expect game.power() == timetable.power_before(next)
  expect game.lake().size == kept + (game.rain_in(next) else 0)
}

data JudgedWeek { fate: Fate, had_last_rain: Bool }

// A year is lost once, by a release or by its last rain, and then stays lost. The keeper is
// dismissed in just those years, unless the lake overflows first.
fn check_ending(status: Status, weeks: [JudgedWeek]) {
  first_lost = weeks.find_where(week => week.fate != :still_open)
  if first_lost is some(first) {
    expect weeks[first].fate == :thrown_away or weeks[first].had_last_rain
    expect weeks[first + 1..].all(week => week.fate == :already_lost)
  }

  if status != :overflowed { expect (status == :dismissed) == (first_lost is not none) }
}

fn check_year(
  climate: Climate,
  seed: Int,
  works: Works = Works {},
  first_hearts: Int = 3,
  has_purse: Bool = false,
) -> Game {
  var game =
    Game(climate, seed, works: works, first_hearts: first_hearts, affords_amends: has_purse)
  var timetable = Timetable {
    dry_weeks: game.weeks_of(:dry),
    works,
    hearts_given: first_hearts,
    can_pay: has_purse,
  }

  var rng = random.new(seed), judged = List<JudgedWeek>()
  while not game.is_over() {
    sometimes_make_amends(edit game, edit timetable, edit rng)
    (week, plan) = (game.week(), choose_plan(game, edit rng))
    fate = timetable.fate_of(game, plan)
    check_last_heart(game, plan, timetable, fate)
    had_last_rain = game.sky_in(week) != :sun and not has_rain_to_come(game)
    judged.push(JudgedWeek { fate, had_last_rain })

    timetable = timetable.with_release(week, plan)
    check_preview(game, plan, timetable.rows_from(week))
    end_and_check_week(edit game, plan, timetable)
  }

  check_ending(game.status(), judged)
  game
}

test "previews, questions, hearts, power and rain all match the timetable, however a year ends" {
  set_time_limit(120s)
  var endings = Set<Text>()
  for climate in Climate.all {
    for seed in 1..=15 { endings.add(check_year(climate, seed).status().name) }
  }

  expect endings.has("survived") and endings.has("dismissed") and endings.has("overflowed")
}

test "they match it too in every valley that can be built, with two hearts or three" {
  set_time_limit(120s)
  var endings = Set<Text>()
  for number in 0..54 {
    for (climate, hearts) in [(Climate.stormy, 2), (:monsoon, 3)] {
      game = check_year(climate, number + 1, works: numbered_works(number), first_hearts: hearts)
      endings.add(game.status().name)
    }
  }

  expect endings.has("survived") and endings.has("dismissed") and endings.has("overflowed")
}

test "they match it too for a keeper who can afford amends, and sometimes makes them" {
  set_time_limit(120s)
  var endings = Set<Text>()
  for seed in 1..=60 {
    for (climate, hearts) in [(Climate.stormy, 2), (:monsoon, 3)] {
      game = check_year(climate, seed, first_hearts: hearts, has_purse: true)
      endings.add("{game.status().name}, {game.amends.name}")
    }
  }

  for status in ["survived", "dismissed", "overflowed"] {
    expect endings.has("{status}, made") and endings.has("{status}, affordable")
  }
}
