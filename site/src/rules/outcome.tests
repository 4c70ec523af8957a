import ./notation { plan }
import ./water { lake_of }

const bare = Works {}

test "a town floods when the cards arriving together exceed its limit, and not when they equal it" {
  var water = lake_of("2s 3h 4c 9s 9h")
  water.flow(plan(runs: "2s 3h 4c"))
  water.flow(plan(pairs: "9s 9h"))
  water.flow(plan())
  at_alderford = Outcome { season: :wet, water, works: bare }
  expect at_alderford.arriving(:alderford) == 5 and at_alderford.floods(:alderford)
  expect at_alderford.harm() == 1

  for _ in 0..2 { water.flow(plan()) }
  at_saltmouth = Outcome { season: :wet, water, works: bare }
  expect at_saltmouth.arriving(:saltmouth) == 5 and not at_saltmouth.floods(:saltmouth)
  expect at_saltmouth.harm() == 0
}

test "Alderford goes thirsty only in a dry week, and a pair is enough for it" {
  var water = lake_of("9s 9h")
  expect Season.all.map(season => Outcome { season, water, works: bare }.harm()) == [0, 1, 0]
  water.flow(plan(pairs: "9s 9h"))
  water.flow(plan())
  expect Outcome { season: :dry, water, works: bare }.harm() == 0
}

test "mills earn the ranks of their cards, and twice that in a dry week" {
  var water = lake_of("As 2h 3c Ks Kh 5d 9d")
  water.flow(plan(pairs: "Ks Kh", runs: "As 2h 3c", suit: "5d 9d"))
  expect Mill.all.map(mill => Outcome { season: :wet, water, works: bare }.power_at(mill))
    == [26, 6, 0, 0]
  expect Outcome { season: :dry, water, works: bare }.power() == 64
  water.flow(plan())
  expect Mill.all.map(mill => Outcome { season: :wet, water, works: bare }.power_at(mill))
    == [0, 0, 6, 0]
}

test "Marsh Mill earns on a suit in the week of its release, and twice that in a dry week" {
  works = Works { has_marsh_mill: true }
  var water = lake_of("5d 9d")
  water.flow(plan(suit: "5d 9d"))
  expect Season.all.map(season => Outcome { season, water, works }.power()) == [14, 28, 14]
  water.flow(plan())
  expect Outcome { season: :wet, water, works }.power() == 0
}
