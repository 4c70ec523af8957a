// Playing a saved game again from its start. A single year and a career are both replayed so.
import ./career { Career }
import ./game { Game }
import ./moves { Release, Step, plan_of }

// A game that goes on by steps.
pub trait Playable: Copy + Owned {
  type Step: Copy + Owned

  // This is none if the rules refuse the step.
  after(self, step: Self.Step) -> Self?
}

pub Game is Playable {
  Step = List<Release>

  fn after(self, move: List<Release>) -> Game? {
    claim (result is not none) == @allows(plan_of(move))
    claim if result is some(next) { next.follows(self, plan_of(move)) }

    var next = copy self
    next.end_week(plan_of(move)) catch _ { return none }
    next
  }
}

pub Career is Playable {
  Step = Step

  fn after(self, step: Step) -> Career? {
    var next = copy self
    match step {
      :week(move) => next.end_week(plan_of(move)) catch _ { return none }
      :winter(works) => next.end_winter(works) catch _ { return none }
      :amends => next.make_amends() catch _ { return none }
    }

    next
  }
}

// A game as it stands after the first `count` of its saved steps.
pub data Replay<T> { game: T, count: Size }

// Stops at the first step that the rules refuse, which only a damaged save can have.
pub fn replay_from<T: Playable>(start: T, steps: [T.Step]) -> Replay<T> {
  claim result.count <= steps.size
  claim identical(after_all(start, steps[..result.count]), some(result.game))
  claim if result.count < steps.size { result.game.after(steps[result.count]) is none }
  claim if after_all(start, steps) is some(last) { identical(result.game, last) }

  var game = copy start
  for count, step in steps {
    invariant identical(after_all(start, steps[..count]), some(game))

    proof a_refused_step_ends_the_replay(start, steps, count + 1)
    game = game.after(step) else return Replay { game, count }
  }

  Replay { game, count: steps.size }
}

// Saves a step after those that can be replayed, in place of any that can't. Returns the game as
// the step leaves it, or none if the rules refuse the step.
pub fn add_step<T: Playable>(start: T, edit steps: List<T.Step>, step: T.Step) -> T? {
  claim identical(result, replay_from(start, old steps).game.after(step))
  claim if result is some(next) {
    identical(after_all(start, steps), some(next))
  } else {
    identical(steps, old steps)
  }

  replayed = replay_from(start, steps)
  next = try replayed.game.after(step)
  steps = steps[..replayed.count] + [step]
  next
}

// This is none if one of the steps is refused.
pub spec fn after_all<T: Playable>(start: T, steps: [T.Step]) -> T? {
  last = steps.last() else return start
  (try after_all(start, steps[..steps.size - 1])).after(last)
}

proof fn a_refused_step_ends_the_replay<T: Playable>(start: T, steps: [T.Step], count: Int) {
  require 0 <= count <= steps.size
  claim if after_all(start, steps[..count]) is none { after_all(start, steps) is none }

  decreases steps.size - count

  if count < steps.size { a_refused_step_ends_the_replay(start, steps, count + 1) }
}

pub proof fn moves_only_pass_weeks(start: Game, moves: [List<Release>]) {
  claim if after_all(start, moves) is some(game) {
    game.week() == start.week() + moves.size
      and game.climate == start.climate
      and game.works == start.works
      and game.first_hearts == start.first_hearts
      and game.amends == start.amends
  }

  decreases moves.size

  if moves.size > 0 { moves_only_pass_weeks(start, moves[..moves.size - 1]) }
}
