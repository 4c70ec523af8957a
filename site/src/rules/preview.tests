import ./game { game_with }
import ./notation { plan }

fn arrivals(outcomes: [Outcome], town: Town) -> List<Int> {
  outcomes.map(outcome => outcome.arriving(town))
}

test "the preview adds a planned release to the water that's already traveling" {
  var game = game_with("2s 3h 4c 9s 9h Jd Kd")
  game.end_week(plan(runs: "2s 3h 4c"))
  expect arrivals(preview(game, plan()), :alderford) == [0, 3, 0, 0, 0]

  shown = preview(game, plan(pairs: "9s 9h", suit: "Jd Kd"))
  expect arrivals(shown, :alderford) == [0, 5, 0, 0, 0]
  expect arrivals(shown, :saltmouth) == [0, 0, 2, 5, 0]
  expect shown.map(outcome => outcome.harm()) == [0, 1, 0, 0, 0]
  expect shown.map(outcome => outcome.power()) == [27, 0, 0, 0, 0]
}
