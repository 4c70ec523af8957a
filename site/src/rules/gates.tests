import ./notation { hand, plan, written }

fn gates_for(words: Str) -> List<Gate> { Gate.all.filter(gate => gate.accepts(hand(words))) }

expect gates_for("") == []
expect gates_for("7s") == []
expect gates_for("7s 7h") == [:pairs]
expect gates_for("7s Kd 7h Kc") == [:pairs]
expect gates_for("7s 7h 7c 7d") == [:pairs]
expect gates_for("7s 7h 7c") == []
expect gates_for("7s 8h") == []
expect gates_for("3d As 2h") == [:runs]
expect gates_for("Qs Kh Ad") == []
expect gates_for("4s 4h 6d") == []
expect gates_for("4s 5h 7d") == []
expect gates_for("2c Kc") == [:suit]
expect gates_for("9h 10h Jh") == [:runs, :suit]

// The way that a person would check: put the cards in order, and read along them.
fn is_accepted_by_eye(gate: Gate, cards: [Card]) -> Bool {
  ranks = cards.map(card => card.rank()).sorted()
  match gate {
    :pairs => ranks.size >= 2 and ranks.chunks(2).all(two => two.size == 2 and two[0] == two[1])
    :runs => ranks.size >= 3 and ranks == List.filled_by(ranks.size, step => ranks[0] + step)
    :suit => cards.size >= 2 and Set.of(cards.map(card => card.suit())).size == 1
  }
}

test "the gates agree with a check by eye on every choice from a full lake" {
  lake = hand("Ks 2h As 3h 2s 4h 5c 3d 2c Qs 2d Kh")
  for choice in 0..4096 {
    var cards = List<Card>()
    for position, card in lake {
      if (choice >> position) % 2 == 1 { cards.push(card) }
    }

    for gate in Gate.all {
      expect gate.accepts(cards) == is_accepted_by_eye(gate, cards)
    }
  }
}

test "loading a gate replaces its cards, and leaves the other gates alone" {
  var release = plan(pairs: "7s 7h", suit: "2c Kc")
  release.load(:pairs, hand("9h 9s"))
  expect written(release.cards_at(:pairs)) == "9s 9h"
  expect written(release.cards_at(:suit)) == "2c Kc"
  expect release.fits_gates()
}

expect plan().fits_gates()
expect not plan(pairs: "7s 7h", runs: "2c 3c").fits_gates()

test "more cards join a gate's combination if they can, and otherwise replace it" {
  release = plan(runs: "2s 3h 4c")
  expect release.loaded_with(:runs, hand("5d")) == hand("2s 3h 4c 5d")
  expect release.loaded_with(:runs, hand("7s 8h 9d")) == hand("7s 8h 9d")
  expect release.loaded_with(:runs, hand("7s")) is none
  expect release.loaded_with(:runs, []) is none
}
