// The water cycle: from the deck to the lake, down the rivers to the sea, and back to the deck.
import random { Rng }
import ./cards { Card, pack_size }
import ./gates { Plan }
import ./valley { Place, downstream, first_reach }

// There are no piles to keep in step. Each card has one place, so none can be lost or doubled.
pub type Water { places: [Place; pack_size] }

pub fn Water.new() -> Water {
  claim result.count_in(:deck) == pack_size and result.count_in_rivers() == 0

  Water { places: [Place.deck; pack_size] }
}

pub fn Water.place_of(self, card: Card) -> Place { @places[card.id] }

// The cards are in order of rank.
pub fn Water.cards_in(self, place: Place) -> List<Card> {
  claim every card: Card { result.has(card) == (@place_of(card) == place) }
  claim result.size == @count_in(place)

  var found = List<Card>()
  for id, other in @places {
    invariant found.size == @places[..id].count(earlier => earlier == place)

    if other == place { found.push(Card { id }) }
  }

  found
}

pub fn Water.count_in(self, place: Place) -> Int { @places.count(other => other == place) }

pub fn Water.count_in_rivers(self) -> Int { @places.count(place => place is :river(_)) }

pub proof fn the_four_counts_add_up(water: Water) {
  claim water.count_in(:deck)
      + water.count_in(:lake)
      + water.count_in_rivers()
      + water.count_in(:sea)
    == pack_size
}

pub proof fn same_cards_have_same_count(a: Water, b: Water, place: Place) {
  require every card: Card { (a.place_of(card) == place) == (b.place_of(card) == place) }
  claim a.count_in(place) == b.count_in(place)

  more_cards_count_for_more(a, b, place)
  more_cards_count_for_more(b, a, place)
}

pub proof fn more_cards_count_for_more(a: Water, b: Water, place: Place) {
  require every card: Card {
    if a.place_of(card) == place { b.place_of(card) == place }
  }

  claim a.count_in(place) <= b.count_in(place)

  counts_compare_up_to(a, b, place, Card { id: pack_size - 1 })
}

proof fn counts_compare_up_to(a: Water, b: Water, place: Place, last: Card) {
  require every card: Card {
    if a.place_of(card) == place { b.place_of(card) == place }
  }

  decreases last.id

  spec end = last.id + 1
  claim a.places[..end].count(other => other == place)
    <= b.places[..end].count(other => other == place)

  if last.id > 0 { counts_compare_up_to(a, b, place, Card { id: last.id - 1 }) }
}

pub proof fn no_cards_count_for_nothing(water: Water, place: Place) {
  require every card: Card { water.place_of(card) != place }
  claim water.count_in(place) == 0

  more_cards_count_for_more(
    water,
    Water { places: [if place == :sea { Place.deck } else { :sea }; pack_size] },
    place,
  )
}

// Where a card goes when the gates open.
pub fn next_place(place: Place, card: Card, plan: Plan) -> Place {
  if place == :lake and plan.gate_of(card) is some(gate) {
    :river(first_reach(gate))
  } else {
    downstream(place)
  }
}

// Releases the planned cards, and moves everything that's in a river down one reach.
pub fn Water.flow(edit self, plan: Plan) {
  claim every card: Card {
    @place_of(card) == next_place(old @place_of(card), card, plan)
  }

  claim every place: Place { @count_in(place) == (old self).count_bound_for(place, plan) }
  claim every weeks in 0..5 { @count_within(weeks + 1) <= (old self).count_within(weeks) }

  for id in 0..pack_size { @places[id] = next_place(@places[id], Card { id }, plan) }
}

pub spec fn Water.count_bound_for(self, place: Place, plan: Plan) -> Int {
  range_list(0, pack_size).count(id => next_place(@places[id], Card { id }, plan) == place)
}

// The cards in the lake, and those in the reaches that all water leaves within so many weeks of its
// release.
pub spec fn Water.count_within(self, weeks: Int) -> Int {
  @places.count(place => most_weeks_to(place) <= weeks)
}

pub proof fn counts_within_add_up(water: Water) {
  claim water.count_within(0) == water.count_in(:lake)
  claim water.count_within(5) + water.count_in(:deck) + water.count_in(:sea) == pack_size
}

spec fn most_weeks_to(place: Place) -> Int {
  match place {
    :lake => 0
    :river(:weir_mill) | :river(:high_mill) | :river(:marsh) => 1
    :river(:low_mill) | :river(:reeds) => 2
    :river(:alderford) => 3
    :river(:meadow) => 4
    :river(:saltmouth) => 5
    :sea | :deck => 6
  }
}

// Deals cards from the deck into the lake. When the deck runs out, the sea evaporates to refill it.
pub fn Water.rain(edit self, count: Size, edit rng: Rng) {
  claim @count_in(:lake)
    == old @count_in(:lake) + min(count, old @count_in(:deck) + old @count_in(:sea))
  claim every card: Card { is_rain_step(old @place_of(card), @place_of(card)) }
  claim @count_in_rivers() == old @count_in_rivers()
  claim every weeks in 0..=5 {
    @count_within(weeks) <= (old self).count_within(weeks) + count
  }

  claim if count == 0 { identical(self, old self) }

  // The sea stays as it is for as long as the deck lasts.
  claim if count <= old @count_in(:deck) { @count_in(:sea) == old @count_in(:sea) }

  for dealt in 0..count {
    invariant @count_in(:lake) == old @count_in(:lake) + dealt
    invariant @count_in(:deck) + @count_in(:sea) == old (@count_in(:deck) + @count_in(:sea)) - dealt
    invariant @count_in_rivers() == old @count_in_rivers()
    invariant every weeks in 0..=5 {
      @count_within(weeks) == (old self).count_within(weeks) + dealt
    }

    if @count_in(:deck) == 0 { @evaporate() }
    deck = @cards_in(:deck)
    if deck.is_empty() { return }
    card = deck[rng.below(deck.size)]
    prove deck.has(card)
    @places[card.id] = :lake
  }
}

// Rain touches nothing that's in the lake or in a river.
pub spec fn is_rain_step(before: Place, after: Place) -> Bool {
  after == before or (before is :deck | :sea and after is :deck | :lake)
}

fn Water.evaporate(edit self) {
  claim @count_in(:deck) == old @count_in(:deck) + old @count_in(:sea) and @count_in(:sea) == 0
  claim @count_in(:lake) == old @count_in(:lake) and @count_in_rivers() == old @count_in_rivers()
  claim every weeks in 0..=5 { @count_within(weeks) == (old self).count_within(weeks) }
  claim every card: Card { is_rain_step(old @place_of(card), @place_of(card)) }

  for id in 0..pack_size {
    if @places[id] == :sea { @places[id] = :deck }
  }
}
