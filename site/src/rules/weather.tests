import random

// The weeks that other tests make their years from.
pub const sunny = Week { season: :wet, sky: :sun, rain: 0 }
pub const parched = Week { season: :dry, sky: :sun, rain: 0 }

pub fn storm_of(rain: Size) -> Week { Week { season: :wet, sky: :storm, rain } }

pub fn dry_drizzle_of(rain: Size) -> Week { Week { season: :dry, sky: :drizzle, rain } }

test "a year is a wet season and then dry weeks" (climate: Climate, seed: u32) {
  var rng = random.new(seed)
  seasons = draw_year(climate, edit rng).map(week => week.season)
  (wet, dry) = match climate {
    :gentle => (7, 4)
    :stormy => (9, 5)
    :monsoon => (10, 6)
  }

  expect seasons == List.filled(wet, Season.wet) + List.filled(dry, Season.dry)
}

test "every amount in a sky's range can fall" (sky: Sky) {
  var rng = random.new(1), amounts = Set<Int>()
  for _ in 0..100 { amounts.add(draw_week(:wet, sky, edit rng).rain) }
  expect amounts.size == sky.most - sky.least + 1
}
