// The three spillways in the dam, and the combinations that each one accepts.
import ./cards { Card, Suit, cards_where }

pub table Gate | label: Str | fewest_cards: Int | rule: Str {
  pairs        | "Pairs"    | 2                 | "one or more pairs"
  runs         | "Runs"     | 3                 | "3+ in a row"
  suit         | "Suit"     | 2                 | "2+ of one suit"
}

// The cards may be in any order.
pub fn Gate.accepts(self, cards: [Card]) -> Bool {
  claim result == match self {
    :pairs => are_pairs(cards)
    :runs => is_run(cards)
    :suit => is_one_suit(cards)
  }

  if cards.size < @fewest_cards { return false }
  proof close_ranks_make_a_run(cards)
  match self {
    :pairs => cards.all(card => count_of_rank(cards, card.rank()) % 2 == 0)
    :runs => cards.all(card => count_of_rank(cards, card.rank()) == 1) and has_no_gap(cards)
    :suit => cards.all(card => card.suit() == cards[0].suit())
  }
}

// These say what the README does, and share no helper with the code that they check.
spec fn are_pairs(cards: [Card]) -> Bool {
  cards.size > 0 and every rank in 1..=13 { cards.count(card => card.rank() == rank) % 2 == 0 }
}

// The cards have each rank from some lowest one upward, once each, and no other rank.
spec fn is_run(cards: [Card]) -> Bool {
  cards.size >= 3 and any lowest in 1..=13 {
    lowest + cards.size - 1 <= 13 and every rank in 1..=13 {
      cards.count(card => card.rank() == rank) == Int(lowest <= rank < lowest + cards.size)
    }
  }
}

spec fn is_one_suit(cards: [Card]) -> Bool {
  cards.size >= 2 and any suit: Suit {
    every card in cards { card.suit() == suit }
  }
}

fn count_of_rank(cards: [Card], rank: Int) -> Int { cards.count(card => card.rank() == rank) }

// Different ranks are consecutive when no two are further apart than a run of that length allows.
fn has_no_gap(cards: [Card]) -> Bool {
  cards.all(high => cards.all(low => high.rank() - low.rank() < cards.size))
}

// Cards of different ranks that are this close together have no room to skip a rank.
proof fn close_ranks_make_a_run(cards: [Card]) {
  claim if cards.size >= 3
      and cards.all(card => count_of_rank(cards, card.rank()) == 1)
      and has_no_gap(cards) {
    is_run(cards)
  }

  if cards.size >= 3
      and cards.all(card => count_of_rank(cards, card.rank()) == 1)
      and has_no_gap(cards)
      and cards.min_by(card => card.rank()) is some(first) {
    spec lowest = first.rank()
    spec end = lowest + cards.size
    prove every rank: Int { cards.count(card => card.rank() == rank) <= 1 }
    prove every card in cards { lowest <= card.rank() < end }
    prove count_below(cards, lowest) == 0 and count_below(cards, end) == cards.size
    prove count_below(cards, 14) == cards.size
    one_card_a_rank(cards, lowest, 14)
    prove every rank in lowest..end { cards.count(card => card.rank() == rank) == 1 } by {
      one_card_a_rank(cards, lowest, rank)
      one_card_a_rank(cards, rank + 1, end)
      one_more_rank(cards, rank)
    }
  }
}

pub proof fn a_run_begins_with_three(cards: [Card], first: Card) {
  require Gate.runs.accepts(cards) and cards.has(first)
  require every card in cards { first.rank() <= card.rank() }
  claim first.rank() <= 11
  claim every rank in first.rank()..first.rank() + 3 {
    cards.count(card => card.rank() == rank) == 1
  }

  prove cards.count(card => card.rank() == first.rank()) >= 1
}

spec fn count_below(cards: [Card], rank: Int) -> Int { cards.count(card => card.rank() < rank) }

proof fn one_more_rank(cards: [Card], rank: Int) {
  claim count_below(cards, rank + 1)
    == count_below(cards, rank) + cards.count(card => card.rank() == rank)
}

proof fn one_card_a_rank(cards: [Card], from: Int, to: Int) {
  require from <= to and every rank in from..to { cards.count(card => card.rank() == rank) <= 1 }
  claim count_below(cards, to) - count_below(cards, from) <= to - from

  decreases to - from

  if from < to {
    one_card_a_rank(cards, from, to - 1)
    one_more_rank(cards, to - 1)
  }
}

// The cards that are to be released in one week. A card can wait at only one gate.
pub data Plan { gates: Map<Card, Gate> = Map() }

pub fn Plan.gate_of(self, card: Card) -> Gate? { @gates.get(card) }

pub fn Plan.cards_at(self, gate: Gate) -> List<Card> {
  claim every card: Card { result.has(card) == (@gate_of(card) == gate) }

  // No card is listed twice, or it could make a pair with itself.
  claim every later in 0..result.size {
    every earlier in 0..later { result[earlier] != result[later] }
  }

  cards_where(card => @gate_of(card) == gate)
}

// Replaces whatever was waiting at a gate.
pub fn Plan.load(edit self, gate: Gate, cards: [Card]) {
  claim every card: Card { (@gate_of(card) == gate) == cards.has(card) }
  claim every card: Card {
    if not cards.has(card) and old @gate_of(card) != gate { @gate_of(card) == old @gate_of(card) }
  }

  @gates.retain((_, other) => other != gate)
  for card in cards { @gates[card] = gate }
}

// What a gate would hold if it were given some more cards. They join those that are there if they
// can, and otherwise replace them. It's none if the gate won't take them either way.
pub fn Plan.loaded_with(self, gate: Gate, picked: [Card]) -> List<Card>? {
  claim if result is some(cards) { gate.accepts(cards) }

  // A gate never refuses picked cards that fit it, alone or with those that are waiting.
  spec can_join = not picked.is_empty() and gate.accepts(@cards_at(gate) + picked)
  claim (result is not none) == (gate.accepts(picked) or can_join)

  // It then holds every picked card, the waiting ones just if they fit too, and no others.
  claim if result is some(cards) {
    every card: Card {
      cards.has(card) == (picked.has(card) or (can_join and @gate_of(card) == gate))
    }
  }

  if picked.is_empty() { return none }
  joined = @cards_at(gate) + picked
  if gate.accepts(joined) { return joined }
  if gate.accepts(picked) { picked } else { none }
}

// Whether each gate either stays shut or has a combination that it accepts.
pub fn Plan.fits_gates(self) -> Bool {
  Gate.all.all(gate => @cards_at(gate).is_empty() or gate.accepts(@cards_at(gate)))
}
