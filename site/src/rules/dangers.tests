import ./game { game_with }
import ./notation { plan }
import ./weather { parched, storm_of, sunny }

test "a storm of 5 to 7 is safe with 5 cards kept, a gamble with 6 or 7, and fatal with 8" {
  game = game_with("As 2s 3s 4s 5s 6s 7s 8s 9s 10s", weeks: [sunny, storm_of(6)])
  expect dangers(game, plan(suit: "As 2s 3s 4s 5s")) == []
  expect dangers(game, plan(suit: "As 2s 3s 4s")) == [:may_overflow(1)]
  expect dangers(game, plan(suit: "As 2s 3s")) == [:may_overflow(2)]
  expect dangers(game, plan(suit: "As 2s")) == [:will_overflow(3)]
}

test "a flood is reported however far off it is" {
  game = game_with("As 2s 3s 4s 5s 6s")
  expect dangers(game, plan(runs: "As 2s 3s 4s 5s 6s"))
    == [:flood(:alderford, 2), :flood(:saltmouth, 4)]
}

test "thirst is reported from when this week's release could reach it" {
  game = game_with("As Ah 2s 3s", weeks: [sunny, parched, parched, parched])
  expect dangers(game, plan()) == [:thirst(:alderford, 1), :thirst(:alderford, 2)]
  expect dangers(game, plan(pairs: "As Ah")) == [:thirst(:alderford, 2)]
}

test "the lake's danger comes first, and then the earliest" {
  game = game_with("As 2s 3s 4s 5s 6s 8h 9h 10h Jh Qh Kh", weeks: [parched, storm_of(6)])
  release = plan(runs: "As 2s 3s 4s 5s 6s")
  expect dangers(game, release)
    == [:may_overflow(1), :thirst(:alderford, 0), :flood(:alderford, 2), :flood(:saltmouth, 4)]
}
