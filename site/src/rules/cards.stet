// An ordinary pack of 52 cards, with aces low.

pub const pack_size = 52

pub type CardId = Int where 0 <= it < pack_size

// Ids rise with the rank, so a list that's in order of id is in order of rank too.
pub data Card { key id: CardId }

pub type Suit = spades | hearts | clubs | diamonds

const rank_signs: List<Text> = ["A", "2", "3", "4", "5", "6", "7", "8", "9", "10", "J", "Q", "K"]

pub fn card_of(rank: Int, suit: Suit) -> Card {
  require 1 <= rank <= 13
  claim result.rank() == rank and result.suit() == suit

  Card { id: (rank - 1) * 4 + Int(suit) }
}

// An ace is 1, and a king is 13.
pub fn Card.rank(self) -> Int { @id / 4 + 1 }

pub fn Card.suit(self) -> Suit { Suit.all[@id % 4] }

// What's printed in the card's corner.
pub fn Card.sign(self) -> Text { rank_signs[@rank() - 1] }

// What the card is called aloud, such as "queen of hearts".
pub fn Card.name(self) -> Text {
  rank = match @rank() {
    1 => "ace"
    11 => "jack"
    12 => "queen"
    13 => "king"
    else => @sign()
  }

  "{rank} of {@suit().name}"
}

// Returns the cards of the pack that pass a test, from the lowest rank to the highest.
pub fn cards_where(is_wanted: fn(Card) -> Bool) -> List<Card> {
  claim every card: Card { result.has(card) == is_wanted(card) }
  claim every later in 0..result.size {
    every earlier in 0..later { result[earlier].id < result[later].id }
  }

  var found = List<Card>()
  for id in 0..pack_size {
    invariant every card: Card { found.has(card) == (card.id < id and is_wanted(card)) }

    if is_wanted(Card { id }) { found.push(Card { id }) }
  }

  found
}
