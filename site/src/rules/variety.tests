// Varies the valley and the play, for the tests that go through many whole years.
import random { Rng }
import ./advice { advise }
import ./game { Game }
import ./gates { Gate, Plan }
import ./works { Works }

// Each number from 0 to 53 gives a different valley, and there are no others.
pub fn numbered_works(number: Int) -> Works {
  Works {
    dam: number % 3,
    alderford_levee: number / 3 % 3,
    saltmouth_levee: number / 9 % 3,
    has_marsh_mill: number % 2 == 1,
  }
}

// Mostly follows the advice, so that years last, and sometimes blunders, so that towns flood.
pub fn choose_plan(game: Game, edit rng: Rng) -> Plan {
  var plan = advise(game)
  if game.status() != :playing or rng.chance(0.7) { return plan }
  for _ in 0..20 {
    var blunder = plan
    blunder.load(Gate.all[rng.below(3)], rng.sample(game.lake(), 2 + rng.below(5)))
    if game.refusal(blunder) is none { plan = blunder }
  }

  plan
}
