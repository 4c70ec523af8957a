import ../rules/game { Game }

test "each climate's blurb gives the lengths of its seasons" (climate: Climate) {
  game = Game(climate, 1)
  numbers = blurb(climate).words().list().filter_map(word => word.to_int())
  expect numbers == [game.weeks_of(:wet).size, game.weeks_of(:dry).size]
}
