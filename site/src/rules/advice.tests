import ./game { game_with }
import ./notation { plan, written }
import ./weather { Climate, Week }

const sunny = Week { season: :wet, sky: :sun, rain: 0 }
const parched = Week { season: :dry, sky: :sun, rain: 0 }

pub fn play_by_advice(climate: Climate, seed: Int) -> Game {
  var game = Game(climate, seed)
  while not game.is_over() { game.end_week(advise(game)) }
  game
}

test "the advice makes room for the most that a storm could bring, and doesn't peek" {
  advised = [5, 7].map(rain => {
    storm = Week { season: :wet, sky: :storm, rain }
    advise(game_with("As 3s 5s 7h 9h Jd Kc 8s", weeks: [sunny, storm, sunny]))
  })

  expect advised[0].gates.size >= 3 and advised[0] == advised[1]
}

test "the advice sends a pair to Alderford in time for a dry week" {
  advised = advise(game_with("As Ah 5s 9c", weeks: [sunny, parched]))
  expect written(advised.cards_at(:pairs)) == "As Ah"
}

test "the advice holds back a pair that would meet a run at Alderford" {
  var game = game_with("2s 3h 4c Ks Kh")
  game.end_week(plan(runs: "2s 3h 4c"))
  expect advise(game).cards_at(:pairs).is_empty()
}

test "every climate can be survived" {
  set_time_limit(120s)
  for climate in Climate.all {
    expect [1, 2, 3].any(seed => play_by_advice(climate, seed).status() == :survived)
  }
}
