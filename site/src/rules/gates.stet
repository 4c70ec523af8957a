// The three spillways in the dam, and the combinations that each one accepts.
import ./cards { Card, cards_where }

pub table Gate | label: Str | fewest_cards: Int | rule: Str {
  pairs        | "Pairs"    | 2                 | "one or more pairs"
  runs         | "Runs"     | 3                 | "3+ in a row"
  suit         | "Suit"     | 2                 | "2+ of one suit"
}

// The cards may be in any order.
pub fn Gate.accepts(self, cards: [Card]) -> Bool {
  if cards.size < @fewest_cards { return false }
  match self {
    :pairs => cards.all(card => count_of_rank(cards, card.rank()) % 2 == 0)
    :runs => cards.all(card => count_of_rank(cards, card.rank()) == 1) and has_no_gap(cards)
    :suit => cards.all(card => card.suit() == cards[0].suit())
  }
}

fn count_of_rank(cards: [Card], rank: Int) -> Int { cards.count(card => card.rank() == rank) }

// Different ranks are consecutive when no two are further apart than a run of that length allows.
fn has_no_gap(cards: [Card]) -> Bool {
  cards.all(high => cards.all(low => high.rank() - low.rank() < cards.size))
}

// The cards that are to be released in one week. A card can wait at only one gate.
pub data Plan { gates: Map<Card, Gate> = Map() }

pub fn Plan.gate_of(self, card: Card) -> Gate? { @gates.get(card) }

pub fn Plan.cards_at(self, gate: Gate) -> List<Card> {
  claim every card: Card { result.has(card) == (@gate_of(card) == gate) }

  cards_where(card => @gate_of(card) == gate)
}

// Replaces whatever was waiting at a gate.
pub fn Plan.load(edit self, gate: Gate, cards: [Card]) {
  @gates.retain((_, other) => other != gate)
  for card in cards { @gates[card] = gate }
}

// What a gate would hold if it were given some more cards. They join those that are there if they
// can, and otherwise replace them. It's none if the gate won't take them either way.
pub fn Plan.loaded_with(self, gate: Gate, picked: [Card]) -> List<Card>? {
  claim if result is some(cards) { gate.accepts(cards) }

  if picked.is_empty() { return none }
  joined = @cards_at(gate) + picked
  if gate.accepts(joined) { return joined }
  if gate.accepts(picked) { picked } else { none }
}

// Whether each gate either stays shut or has a combination that it accepts.
pub fn Plan.fits_gates(self) -> Bool {
  Gate.all.all(gate => @cards_at(gate).is_empty() or gate.accepts(@cards_at(gate)))
}
