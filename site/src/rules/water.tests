import random
import ./notation { hand, plan, written }

// Every other card is in the deck.
pub fn lake_of(words: Str) -> Water {
  var water = Water()
  for card in hand(words) { water.places[card.id] = :lake }
  water
}

test "released cards move one reach a week, and end in the sea" {
  var water = lake_of("7s 7h 2c Kc 9d")
  water.flow(plan(pairs: "7s 7h", suit: "2c Kc"))
  expect written(water.cards_in(:lake)) == "9d"
  expect written(water.cards_in(:river(:weir_mill))) == "7s 7h"
  expect written(water.cards_in(:river(:marsh))) == "2c Kc"
  for _ in 0..3 { water.flow(plan()) }
  expect written(water.cards_in(:river(:saltmouth))) == "7s 7h"
  expect written(water.cards_in(:sea)) == "2c Kc"
  expect water.count_in_rivers() == 2
}

test "the sea refills the deck, but only once the deck has run out" {
  var water = lake_of("2c 5c Kc"), rng = random.new(1)
  water.flow(plan(suit: "2c 5c Kc"))
  for _ in 0..3 { water.flow(plan()) }
  water.rain(49, edit rng)
  expect (water.count_in(:deck), water.count_in(:lake), water.count_in(:sea)) == (0, 49, 3)
  water.rain(1, edit rng)
  expect (water.count_in(:deck), water.count_in(:lake), water.count_in(:sea)) == (2, 50, 0)
  water.rain(5, edit rng)
  expect water.count_in(:lake) == 52
}
