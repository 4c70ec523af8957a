import ./game { game_with, with_hearts, with_purse }
import ./notation { plan }
import ./weather { dry_drizzle_of, parched, storm_of, sunny }

test "thirst is certain this week and next, and a flood however far off it is" {
  game = game_with("As 2s 3s 4s 5s 6s", weeks: List.filled(5, parched) + [dry_drizzle_of(1)])
  expect certain_harms(game, plan()) == [:thirst(:alderford, 0), :thirst(:alderford, 1)]
  expect not throws_year_away(game, plan())

  release = plan(runs: "As 2s 3s 4s 5s")
  expect certain_harms(game, release)
    == [:thirst(:alderford, 0), :thirst(:alderford, 1), :flood(:alderford, 2)]
  expect throws_year_away(game, release)
}

test "an overflow isn't a harm to a town" {
  game = game_with("As 2s 3s 4s 5s 6s 7s 8s", weeks: [sunny, storm_of(7)])
  expect certain_harms(game, plan()) == [] and not throws_year_away(game, plan())
}

test "waiting can throw the year away, and after that no release does" {
  var game = game_with("As Ah 2s 2h 3s 3h", weeks: List.filled(5, parched))
  game.end_week(plan())
  expect throws_year_away(game, plan()) and not throws_year_away(game, plan(pairs: "As Ah"))

  game.end_week(plan())
  expect game.hearts() == 1 and is_beyond_saving(game)
  expect not throws_year_away(game, plan(pairs: "As Ah 2s 2h 3s 3h"))
}

test "a release in the last week can throw the year away by floods in the runoff" {
  var game = game_with("As 2s 3s 4s 5s 6s", weeks: [parched, sunny])
  game.end_week(plan())
  expect throws_year_away(game, plan(runs: "As 2s 3s 4s 5s 6s"))
  game.end_week(plan(runs: "As 2s 3s 4s 5s 6s"))
  while not game.is_over() {
    expect game.status() == :running_off and not throws_year_away(game, plan())
    game.end_week(plan())
  }

  expect game.status() == :dismissed
}

// Six cards in a run flood Alderford in two weeks, and Saltmouth in four.
const long_run = "As 2s 3s 4s 5s 6s"

test "a release that amends can make good counts on them, until the last week for them ends" {
  var game = with_purse(game_with(long_run), hearts: 2)
  release = plan(runs: long_run)
  expect counts_on_amends(game, release) and not throws_year_away(game, release)
  game.end_week(release)
  for week in 1..=4 {
    expect not is_beyond_saving(game) and not counts_on_amends(game, plan())
    expect throws_year_away(game, plan()) == (week == 4)
    if week < 4 { game.end_week(plan()) }
  }

  game.make_amends()
  expect not throws_year_away(game, plan())
  while not game.is_over() { game.end_week(plan()) }
  expect (game.status(), game.hearts()) == (:survived, 1)
}

test "no later amends can be counted on in the last week, or against two harms too many" {
  release = plan(runs: long_run)
  for weeks in [[sunny][..], [sunny, parched, sunny, sunny]] {
    game = with_purse(game_with(long_run, weeks: weeks), hearts: 2)
    expect throws_year_away(game, release) and not counts_on_amends(game, release)
  }
}

test "a keeper with three hearts can count on amends only if one is lost before the last week" {
  release = plan(runs: long_run)
  early = with_purse(game_with(long_run, weeks: [sunny, parched, sunny]))
  expect counts_on_amends(early, release)

  var late = with_purse(game_with(long_run, weeks: [sunny, parched]))
  expect throws_year_away(late, release)
  late.end_week(release)
  expect is_beyond_saving(late) and not late.accepts_amends()
}

// A keeper with two hearts, in the first of some dry weeks, which is thirsty and leaves one.
fn facing(dry_weeks: Int, lake: Str) -> Game {
  with_hearts(game_with(lake, weeks: List.filled(dry_weeks, parched)), 2)
}

test "each later dry week takes a pair or a run, and a run is too slow for the next" {
  expect not is_beyond_saving(facing(2, "9s 9h")) and is_beyond_saving(facing(2, "Js Qs Ks"))
  expect not is_beyond_saving(facing(3, "9s 9h Js Qs Ks"))
  expect is_beyond_saving(facing(3, "9s 9h Qs Ks As")) and is_beyond_saving(facing(3, "9s 9h 9c"))
}

test "a pair is broken up if that makes two runs" {
  game = facing(4, "2s 3s 4s 4h 5s 6s Ks Kh")
  expect not throws_year_away(game, plan(pairs: "Ks Kh", runs: "2s 3s 4s"))
  expect throws_year_away(game, plan(pairs: "4s 4h"))
  expect throws_year_away(game, plan(pairs: "Ks Kh", runs: "3s 4s 5s"))
}

test "later thirst isn't counted until the last rain has fallen" {
  var game = game_with("7s", weeks: [sunny, dry_drizzle_of(1), parched, parched, parched])
  expect not is_beyond_saving(game) and not throws_year_away(game, plan())
  game.end_week(plan())
  expect is_beyond_saving(game)
}
