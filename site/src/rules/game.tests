import ./notation { plan, written }
import ./water { lake_of }
import ./weather { parched, storm_of, sunny }

// These four make up games for the other tests too. They're here because they set private fields.
pub fn game_with(
  lake: Str,
  weeks: List<Week> = List.filled(10, sunny),
  works: Works = Works {},
) -> Game {
  Game { ..game_on(lake_of(lake), weeks), works }
}

pub fn game_on(water: Water, weeks: List<Week>) -> Game {
  Game { ..Game(:gentle, 1), water, weeks, rng: random.new(1) }
}

pub fn with_hearts(game: Game, hearts: FirstHearts) -> Game {
  Game { ..game, first_hearts: hearts }
}

pub fn with_purse(game: Game, hearts: FirstHearts = 3) -> Game {
  Game { ..game, first_hearts: hearts, amends: :affordable }
}

test "a full lake holds, and one more card overflows it" {
  var held = game_with("As 2s 3s 4s 5s", weeks: [sunny, storm_of(7)])
  held.end_week(plan())
  expect held.lake().size == 12 and held.status() == :playing

  var burst = game_with("As 2s 3s 4s 5s 6s", weeks: [sunny, storm_of(7)])
  burst.end_week(plan())
  expect burst.lake().size == 13 and burst.status() == :overflowed and burst.stars() == 0
  expect burst.end_week(plan()) fails Refusal.year_is_over
}

test "each raising of the dam holds one more card" {
  for (dam, status) in [(0, Status.overflowed), (1, :overflowed), (2, :playing)] {
    var game = game_with("As 2s 3s 4s 5s 6s 7s", weeks: [sunny, storm_of(7)], works: Works { dam })
    game.end_week(plan())
    expect game.lake().size == 14 and game.status() == status
  }
}

test "a keeper who begins with two hearts can harm no town, and is dismissed by two harms" {
  var careful = Game { ..game_with("7s", weeks: [sunny]), first_hearts: 2 }
  careful.end_week(plan())
  expect careful.has_harmed_nobody() and (careful.hearts(), careful.stars()) == (2, 2)

  var careless = Game { ..game_with("7s", weeks: [parched, parched, sunny]), first_hearts: 2 }
  for _ in 0..2 { careless.end_week(plan()) }
  expect careless.status() == :dismissed
}

test "amends restore one missing heart, once, and it's lost like any other" {
  var game = with_purse(game_with("7s", weeks: List.filled(5, parched)))
  expect game.make_amends() fails CannotMakeAmends {}
  for _ in 0..2 { game.end_week(plan()) }
  game.make_amends()
  expect (game.hearts(), game.week()) == (2, 2)
  expect game.make_amends() fails CannotMakeAmends {}

  for status in [Status.playing, :dismissed] {
    game.end_week(plan())
    expect game.status() == status
  }
}

test "amends can be made in the last week, and not in the runoff or by a dismissed keeper" {
  var game = with_purse(game_with("7s 7h", weeks: [parched, sunny]))
  game.end_week(plan())
  expect game.accepts_amends()
  game.end_week(plan(pairs: "7s 7h"))
  expect game.status() == :running_off and not game.accepts_amends()

  var lost = with_purse(game_with("7s", weeks: List.filled(5, parched)), hearts: 2)
  for _ in 0..2 { lost.end_week(plan()) }
  expect lost.make_amends() fails CannotMakeAmends {}
}

test "amends neither win back the star for harming no town, nor cost it" {
  var sorry = with_purse(game_with("7s", weeks: [parched, sunny]))
  sorry.end_week(plan())
  sorry.make_amends()
  sorry.end_week(plan())
  expect (sorry.hearts(), sorry.stars()) == (3, 1)

  var careful = with_purse(game_with("7s", weeks: [sunny]), hearts: 2)
  careful.make_amends()
  careful.end_week(plan())
  expect (careful.hearts(), careful.stars()) == (3, 2)
}

test "the gates open before the rain falls" {
  var game = game_with("As 2s 3s 4s 5s 6s 7s", weeks: [sunny, storm_of(7)])
  expect game.rain_in(1) is none
  game.end_week(plan(suit: "As 7s"))
  expect game.lake().size == 12 and game.status() == :playing and game.rain_in(1) == 7
}

test "a release needs cards from the lake, in a combination that the gate accepts" {
  var game = game_with("7s 7h 2c")
  expect game.end_week(plan(pairs: "7s 7d")) fails Refusal.not_in_lake
  expect game.end_week(plan(suit: "7s 2c")) fails Refusal.wrong_combination
  game.end_week(plan(pairs: "7s 7h"))
  expect game.end_week(plan(pairs: "7s 7h")) fails Refusal.not_in_lake
}

test "three thirsty weeks cost the keeper the job, and no more rain falls" {
  var game = game_with("7s", weeks: [parched, parched, parched, storm_of(7)])
  for hearts in [2, 1, 0] {
    game.end_week(plan())
    expect game.hearts() == hearts
  }

  expect game.status() == :dismissed and game.lake().size == 1 and game.rain_in(3) is none
}

test "water that's released in the last week still turns mills and floods towns" {
  var game = game_with("2s 3h 4c 5d 6s Ks Kh", weeks: [sunny])
  game.end_week(plan(runs: "2s 3h 4c 5d 6s"))
  expect game.status() == :running_off
  expect game.end_week(plan(pairs: "Ks Kh")) fails Refusal.gates_are_shut
  while not game.is_over() { game.end_week(plan()) }
  expect (game.status(), game.hearts(), game.power(), game.stars()) == (:survived, 2, 40, 1)
}

test "a keeper who loses the last heart while the rivers run off is dismissed" {
  var game = game_with("2s 3h 4c 5d 6s", weeks: [parched, parched])
  game.end_week(plan())
  game.end_week(plan(runs: "2s 3h 4c 5d 6s"))
  game.end_week(plan())
  expect (game.status(), game.hearts()) == (:running_off, 1)

  game.end_week(plan())
  expect (game.status(), game.hearts(), game.stars()) == (:dismissed, 0, 0)
  expect game.end_week(plan()) fails Refusal.year_is_over
}

test "the last water of the year can cost the last heart as it passes Saltmouth" {
  var game = game_with("2s 4s 6s 8s 10s Qs", weeks: [parched, parched])
  game.end_week(plan())
  game.end_week(plan(suit: "2s 4s 6s 8s 10s Qs"))
  while not game.is_over() { game.end_week(plan()) }
  expect (game.status(), game.week(), game.stars()) == (:dismissed, 4, 0)
}

// A year that's been survived with no harm done. In each of its weeks, an ace made 1 power.
fn year_that_made(power: Size, climate: Climate) -> Game {
  var water = lake_of("As")
  water.flow(plan(pairs: "As"))
  week = Outcome { season: :wet, water, works: Works {} }
  Game { ..game_with(""), climate, past: List.filled(power, week) }
}

test "the star for power takes the climate's goal, and no more" {
  for (climate, goal) in [(Climate.gentle, 340), (:stormy, 470), (:monsoon, 550)] {
    (short, enough) = (year_that_made(goal - 1, climate), year_that_made(goal, climate))
    expect (short.power(), short.has_met_goal(), short.stars()) == (goal - 1, false, 2)
    expect (enough.power(), enough.has_met_goal(), enough.stars()) == (goal, true, 3)
  }
}

test "a keeper who reaches the goal and then overflows the lake wins no star" {
  game = Game {
    ..year_that_made(340, :gentle),
    water: lake_of("As 2s 3s 4s 5s 6s 7s 8s 9s 10s Js Qs Ks"),
  }

  expect not game.has_met_goal() and not game.has_harmed_nobody() and game.stars() == 0
}

test "a seed decides the year" (climate: Climate, seed: u32) {
  expect Game(climate, seed).lake() == Game(climate, seed).lake()
  expect Game(climate, seed).lake().size == Game(climate, seed).rain_in(0)
}

// A save or a link has only the year's number, so any change here would spoil those that are out
// there.
test "a year keeps its weather and its opening hand" {
  [gentle, stormy_year, monsoon] =
    Climate.all.map(climate => Game(climate, 42)) else panic("there are three climates")
  expect skies_of(gentle)
    == "storm showers downpour downpour showers showers drizzle drizzle drizzle sun sun"
  expect gentle.weeks.map(week => week.rain) == [7, 4, 5, 5, 4, 3, 2, 1, 2, 0, 0]
  expect written(gentle.lake()) == "2s 3h 8d 9c 9d Jd Qh"

  expect skies_of(stormy_year)
    == "storm showers storm showers storm downpour downpour showers drizzle drizzle sun drizzle sun sun"
  expect stormy_year.weeks.map(week => week.rain) == [7, 4, 7, 3, 7, 4, 5, 2, 2, 2, 0, 2, 0, 0]
  expect written(stormy_year.lake()) == "2s 3c 5h 6h 6d 7c 9s"

  expect skies_of(monsoon)
    == "storm showers storm showers storm downpour storm downpour downpour showers drizzle sun sun sun sun sun"
  expect monsoon.weeks.map(week => week.rain) == [7, 4, 6, 4, 5, 5, 5, 5, 5, 3, 2, 0, 0, 0, 0, 0]
  expect written(monsoon.lake()) == "3c 5s 6s 7h 8d 9h Jh"
}

fn skies_of(game: Game) -> Text { game.weeks.map(week => week.sky.name).join(" ") }
