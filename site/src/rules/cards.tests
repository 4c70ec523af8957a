import ./notation { card }

test "the pack has thirteen ranks of each suit" {
  for suit in Suit.all {
    ranks = cards_where(card => card.suit() == suit).map(card => card.rank())
    expect ranks == [1, 2, 3, 4, 5, 6, 7, 8, 9, 10, 11, 12, 13]
  }
}

expect card("As").name() == "ace of spades"
expect card("10d").name() == "10 of diamonds"
expect card("Jc").name() == "jack of clubs"
expect card("Qh").name() == "queen of hearts"
expect card("Kh").name() == "king of hearts"
