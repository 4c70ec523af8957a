import ./advice { advise }
import ./notation { card, plan }

pub fn play_out(edit record: Record) {
  while not record.replay().is_over() { record.end_week(copy record, advise(record.replay())) }
}

pub fn new_career(number: YearNumber) -> Record {
  Record { climate: :gentle, year: number, career: CareerRecord { number } }
}

// Follows every suggestion for so many years, and builds nothing.
pub fn advised_career(number: YearNumber, years: Int) -> Record {
  var record = new_career(number)
  for stage in 0..years {
    if stage > 0 { record.end_winter(copy record, Works {}) }
    play_out(edit record)
  }

  record
}

// The first week of the year after those.
pub fn advised_spring(number: YearNumber, years: Int, works: Works = Works {}) -> Record {
  var record = advised_career(number, years)
  record.end_winter(copy record, works)
  record
}

// Follows every suggestion up to a week, which is numbered as on the page.
pub fn advised_until(take record: Record, week: Int) -> Record {
  while record.replay().week() + 1 < week { record.end_week(copy record, advise(record.replay())) }
  record
}

// Follows every suggestion to the career's end, and makes amends whenever they're offered.
pub fn remorseful_career(number: YearNumber) -> Record {
  var record = new_career(number)
  while record.replay_career() is some(career) and not career.is_over() {
    if career.is_winter() {
      record.end_winter(copy record, Works {})
    } else if not record.make_amends(copy record) {
      record.end_week(copy record, advise(career.game))
    }
  }

  record
}

// A career's save as it was before each of its steps.
pub fn saves_of(record: Record) -> List<Record> {
  saved = record.career else panic("only a career has steps")
  List.filled_by(saved.steps.size, count => Record {
    ..record,
    career: CareerRecord { ..saved, steps: saved.steps[..count] },
  })
}

fn wait_out(edit record: Record) {
  while not record.replay().is_over() { record.end_week(copy record, plan()) }
}

test "a record replays to the game that was played" {
  var record = Record { climate: :stormy, year: 3 }, game = Game(:stormy, 3)
  while not game.is_over() {
    release = advise(game)
    record.end_week(copy record, release)
    game.end_week(release)
    expect json.decode<Record>(json.encode(record)).replay().water == game.water
  }
}

test "a move that was meant for an earlier week is dropped" {
  var record = Record { climate: :gentle, year: 7 }
  seen = copy record
  for _ in 0..2 { record.end_week(seen, plan()) }
  expect record.replay().week() == 1
}

test "a damaged record is played as far as it makes sense, and goes on from there" {
  lone_card = Release { card: card("2c").id, gate: :pairs }
  var record = Record { climate: :gentle, year: 7, moves: [[], [lone_card], []] }
  expect record.replay().week() == 1
  record.end_week(copy record, plan(pairs: "2c 2d"))
  expect record.replay().week() == 2
}

test "the best year is the one with the most stars, and then the most power" {
  // By the advice, year 2 makes 410 with two stars, year 7 makes 382 with three, and year 1
  // makes 374.
  var record = Record { climate: :gentle, year: 2 }
  for (year, stars, power) in [(2, 2, 410), (1, 3, 374), (7, 3, 382), (2, 3, 382), (1, 3, 382)] {
    expect record.start(copy record, :year(:gentle, year))
    play_out(edit record)
    expect record.bests == [Best { climate: :gentle, stars, power }]
  }

  expect record.best_in(:monsoon) is none
}

test "a best year in one climate leaves the others' alone" {
  stormy = Best { climate: :stormy, stars: 3, power: 900 }
  var record = Record { climate: :gentle, year: 7, bests: [stormy] }
  play_out(edit record)
  expect record.best_in(:stormy) == stormy
  expect record.best_in(:gentle) == Best { climate: :gentle, stars: 3, power: 382 }
}

test "a release that's refused isn't saved" {
  fresh = Record { climate: :gentle, year: 7 }
  var record = copy fresh
  record.end_week(fresh, plan(pairs: "2c 3c"))
  expect record == fresh
}

test "a winter's choice is dropped if it's out of date, or costs too much" {
  winter = advised_career(7, 1)
  var record = copy winter
  record.end_winter(winter, Works { dam: 2 })
  expect record == winter

  // The purse could pay for a dam in the second winter too.
  record = advised_career(7, 2)
  record.end_winter(winter, Works { dam: 1 })
  expect record == advised_career(7, 2)
}

test "only an ended career is a best, and careers and single years leave each other's alone" {
  var record = advised_career(7, 2)
  expect record.start(copy record, :career(7))
  expect record.best_career is none and record.bests == []
  wait_out(edit record)
  expect record.best_career == Score { years: 0, stars: 0, purse: 0 }

  expect record.start(copy record, :year(:gentle, 7))
  play_out(edit record)
  expect record.best_career == Score { years: 0, stars: 0, purse: 0 }

  // This career's first year makes 392, which would be the gentle climate's best.
  expect record.start(copy record, :career(157))
  play_out(edit record)
  record.end_winter(copy record, Works {})
  wait_out(edit record)
  expect record.best_career == Score { years: 1, stars: 3, purse: 392 }
  expect record.bests == [Best { climate: :gentle, stars: 3, power: 382 }]
}

test "a career that a tab hasn't seen isn't replaced in winter, or as its next year opens" {
  seen = Record { climate: :gentle, year: 7 }
  var record = advised_career(7, 1)
  expect not record.start(seen, :year(:stormy, 3))
  record.end_winter(copy record, Works {})
  expect not record.start(seen, :career(3))
}

test "a damaged career is played as far as it makes sense, and goes on from there" {
  winter = advised_career(7, 1)
  var sound = copy winter, damaged = copy winter
  if edit damaged.career is some(saved) { saved.steps += [:winter(Works { dam: 2 }), :week([])] }

  expect damaged.replay_career() is some(career) and career.is_winter() and career.purse() == 382
  sound.end_winter(copy sound, Works { dam: 1 })
  damaged.end_winter(copy damaged, Works { dam: 1 })
  expect damaged == sound
}

test "amends are saved, and dropped if they're out of date or not on offer" {
  spring = advised_spring(157, 2)
  var record = copy spring
  expect record.make_amends(spring)
  expect json.decode<Record>(json.encode(record)).replay_career()?.purse() == 690

  // The keeper could make amends in the second week too.
  record = copy spring
  record.end_week(spring, plan())
  waited = copy record
  expect not record.make_amends(spring) and record == waited

  lost = advised_until(advised_spring(40, 1), 12)
  for seen in [
    advised_career(157, 2),
    advised_spring(7, 1),
    lost,
    Record { climate: :stormy, year: 8 },
  ] {
    record = copy seen
    expect not record.make_amends(seen) and record == seen
  }
}

test "a damaged career that has amends twice in a year is played up to the second" {
  var record = advised_spring(157, 2)
  if edit record.career is some(saved) { saved.steps += [:amends, :amends, :week([])] }

  expect record.replay_career()?.purse() == 690
  expect (record.replay().hearts(), record.replay().week()) == (3, 0)
}
