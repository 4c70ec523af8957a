import ./advice { advise }
import ./notation { card, plan }

fn play_out(edit record: Record) {
  while not record.replay().is_over() { record.end_week(copy record, advise(record.replay())) }
}

test "a record replays to the game that was played" {
  var record = Record { climate: :stormy, year: 3 }, game = Game(:stormy, 3)
  while not game.is_over() {
    release = advise(game)
    record.end_week(copy record, release)
    game.end_week(release)
    expect json.decode<Record>(json.encode(record)).replay().water == game.water
  }
}

test "a move that was meant for an earlier week is dropped" {
  var record = Record { climate: :gentle, year: 7 }
  seen = copy record
  for _ in 0..2 { record.end_week(seen, plan()) }
  expect record.replay().week() == 1
}

test "a damaged record is played as far as it makes sense, and goes on from there" {
  lone_card = Release { card: card("2c").id, gate: :pairs }
  var record = Record { climate: :gentle, year: 7, moves: [[], [lone_card], []] }
  expect record.replay().week() == 1
  record.end_week(copy record, plan(pairs: "2c 2d"))
  expect record.replay().week() == 2
}

test "the best year is the one with the most stars, and then the most power" {
  // By the advice, year 2 makes 410 with two stars, year 7 makes 382 with three, and year 1
  // makes 374.
  var record = Record { climate: :gentle, year: 2 }
  for (year, stars, power) in [(2, 2, 410), (1, 3, 374), (7, 3, 382), (2, 3, 382), (1, 3, 382)] {
    expect record.start(copy record, :gentle, year)
    play_out(edit record)
    expect record.bests == [Best { climate: :gentle, stars, power }]
  }

  expect record.best_in(:monsoon) is none
}

test "a best year in one climate leaves the others' alone" {
  stormy = Best { climate: :stormy, stars: 3, power: 900 }
  var record = Record { climate: :gentle, year: 7, bests: [stormy] }
  play_out(edit record)
  expect record.best_in(:stormy) == stormy
  expect record.best_in(:gentle) == Best { climate: :gentle, stars: 3, power: 382 }
}

test "a release that's refused isn't saved" {
  fresh = Record { climate: :gentle, year: 7 }
  var record = copy fresh
  record.end_week(fresh, plan(pairs: "2c 3c"))
  expect record == fresh
}
