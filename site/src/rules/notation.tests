// Lets tests write cards as "As 10h Qd".
import ./cards { Card, cards_where }
import ./gates { Plan }

fn short_name(card: Card) -> Text { "{card.sign()}{card.suit().name[..1]}" }

pub fn card(word: Str) -> Card {
  cards_where(card => short_name(card) == word).first() else panic("there's no such card")
}

pub fn hand(words: Str) -> List<Card> { words.words().list().map(word => card(word)) }

pub fn written(cards: [Card]) -> Text { cards.map(card => short_name(card)).join(" ") }

pub fn plan(pairs: Str = "", runs: Str = "", suit: Str = "") -> Plan {
  var plan = Plan {}
  plan.load(:pairs, hand(pairs))
  plan.load(:runs, hand(runs))
  plan.load(:suit, hand(suit))
  plan
}
