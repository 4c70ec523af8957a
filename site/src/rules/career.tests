import ./advice { advise }
import ./notation { plan, written }

fn Career.follow_advice(edit self) {
  while not @game.is_over() { @end_week(advise(@game)) }
}

fn first_winter(number: YearNumber) -> Career {
  var career = Career(number)
  career.follow_advice()
  expect career.is_winter()
  career
}

test "a career is five years, whose power fills the purse, and no winter follows the last" {
  var career = first_winter(7)
  for _ in 0..4 {
    expect career.is_under_way()
    career.end_winter(Works {})
    expect career.is_under_way() and not career.is_winter()
    career.follow_advice()
  }

  expect career.years().map(year => "{year.climate.name} {year.power()} {year.stars()}")
    == ["gentle 382 3", "stormy 450 1", "stormy 466 1", "monsoon 562 2", "monsoon 542 1"]
  expect career.score() == Score { years: 5, stars: 8, purse: 2402 }
  expect career.is_over() and not career.is_under_way()
  expect career.end_winter(Works {}) fails CannotBuild {}
}

test "the purse can be spent to the last unit, and no further" {
  var career = first_winter(4)
  expect career.purse() == 300
  expect career.end_winter(Works { dam: 1, has_marsh_mill: true }) fails CannotBuild {}
  career.end_winter(Works { dam: 1 })
  expect career.purse() == 0 and career.game.works.capacity() == 13
}

test "works are built only in winter, are paid for once, and can't be sold" {
  var career = first_winter(7)
  mill = Works { has_marsh_mill: true }
  career.end_winter(mill)
  expect career.purse() == 232 and not career.can_build(Works { ..mill, alderford_levee: 1 })

  career.follow_advice()
  purse = 232 + career.game.power()
  expect career.end_winter(Works { dam: 1 }) fails CannotBuild {}
  career.end_winter(mill)
  expect career.purse() == purse

  // The first year sent two suits through the marsh, before there was a mill there.
  expect career.earlier[0].power() == 382
}

test "a lost year ends the career, and adds none of its power" {
  var career = first_winter(7)
  career.end_winter(Works {})
  career.end_week(plan(pairs: "9c 9d"))
  while not career.game.is_over() { career.end_week(plan()) }
  expect career.game.power() == 18 and career.is_over() and not career.can_build(Works {})
  expect career.score() == Score { years: 1, stars: 3, purse: 382 }
}

test "each year's amends cost 200, and their heart carries over" {
  var career = first_winter(157)
  career.end_winter(Works {})
  career.follow_advice()
  expect career.game.hearts() == 1 and not career.accepts_amends()

  career.end_winter(Works {})
  career.make_amends()
  expect (career.game.hearts(), career.purse()) == (3, 690)
  for release in [plan(runs: "Jd Qd Kh"), plan(pairs: "3h 3c"), plan(runs: "Jh Qh Kc")] {
    career.end_week(release)
  }

  expect career.game.hearts() == 2 and not career.accepts_amends()
  career.follow_advice()
  expect (career.game.hearts(), career.purse()) == (1, 1172)
  career.end_winter(Works {})
  career.make_amends()
  expect (career.game.hearts(), career.purse()) == (3, 972)
}

test "year 1 follows year 9999" {
  var career = first_winter(9999)
  expect career.purse() == 238
  career.end_winter(Works {})
  expect written(career.game.lake()) == "5h 6s 7s 7c 9s"
  expect [0, 1, 2, 3, 4].map(stage => Career(9997).year_number(stage)) == [9997, 9998, 9999, 1, 2]
}

expect Score { years: 2, stars: 2, purse: 0 } > Score { years: 1, stars: 3, purse: 400 }
expect Score { years: 2, stars: 3, purse: 0 } > Score { years: 2, stars: 2, purse: 900 }
expect Score { years: 2, stars: 3, purse: 1 } > Score { years: 2, stars: 3, purse: 0 }
