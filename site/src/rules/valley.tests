fn route(gate: Gate) -> List<Reach> {
  var reaches = List<Reach>(), place = Place.river(first_reach(gate))
  while place is :river(reach) {
    reaches.push(reach)
    place = downstream(place)
  }

  expect place == :sea
  reaches
}

test "each gate has its own channel, and they all end in the sea" {
  expect route(:pairs) == [:weir_mill, :alderford, :meadow, :saltmouth]
  expect route(:runs) == [:high_mill, :low_mill, :alderford, :meadow, :saltmouth]
  expect route(:suit) == [:marsh, :reeds, :saltmouth]
  expect Gate.all.map(gate => route(gate).size).max() == longest_journey
}

test "the towns are just where channels meet" (reach: Reach) {
  feeders = Reach.all.count(other => downstream(:river(other)) == :river(reach))
  expect (feeders > 1) == Town.all.any(town => town.reach == reach)
}
