import random

test "a year is a wet season and then dry weeks" (climate: Climate, seed: u32) {
  var rng = random.new(seed)
  seasons = draw_year(climate, edit rng).map(week => week.season)
  (wet, dry) = match climate {
    :gentle => (7, 4)
    :stormy => (9, 5)
    :monsoon => (10, 6)
  }

  expect seasons == List.filled(wet, Season.wet) + List.filled(dry, Season.dry)
}

test "every amount in a sky's range can fall" (sky: Sky) {
  var rng = random.new(1), amounts = Set<Int>()
  for _ in 0..100 { amounts.add(draw_week(:wet, sky, edit rng).rain) }
  expect amounts.size == sky.most - sky.least + 1
}
