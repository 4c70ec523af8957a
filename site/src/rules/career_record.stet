// A saved career. It has no purse, hearts or results, only what the keeper did, which is played
// again from the first week.
import json { Json }
import ./career { Career }
import ./record { Release, plan_of }
import ./weather { YearNumber }
import ./works { Works }

pub type Step = week(List<Release>) | winter(Works) | amends

pub data CareerRecord { number: YearNumber, steps: List<Step> = [] }

pub Step is Json
pub CareerRecord is Json

pub fn CareerRecord.replay(self) -> Career { @replay_and_count().0 }

// Stops at the first step that the rules refuse, which only a damaged record can have, and says how
// many came before it.
fn CareerRecord.replay_and_count(self) -> (Career, Size) {
  spec start = Career(@number)
  claim result.1 <= @steps.size
  claim identical(career_after(start, @steps[..result.1]), some(result.0))
  claim if result.1 < @steps.size { stepped(result.0, @steps[result.1]) is none }
  claim if career_after(start, @steps) is some(last) { identical(result.0, last) }

  var career = Career(@number)
  for count, step in @steps {
    invariant identical(career_after(start, @steps[..count]), some(career))

    proof a_refused_step_ends_the_replay(start, @steps, count + 1)
    career = stepped(career, step) else return (career, count)
  }

  (career, @steps.size)
}

// This is none if one of the steps is refused.
spec fn career_after(start: Career, steps: [Step]) -> Career? {
  last = steps.last() else return start
  stepped(try career_after(start, steps[..steps.size - 1]), last)
}

proof fn a_refused_step_ends_the_replay(start: Career, steps: [Step], count: Int) {
  require 0 <= count <= steps.size
  claim if career_after(start, steps[..count]) is none { career_after(start, steps) is none }

  decreases steps.size - count

  if count < steps.size { a_refused_step_ends_the_replay(start, steps, count + 1) }
}

fn stepped(career: Career, step: Step) -> Career? {
  var next = copy career
  match step {
    :week(move) => next.end_week(plan_of(move)) catch _ { return none }
    :winter(works) => next.end_winter(works) catch _ { return none }
    :amends => next.make_amends() catch _ { return none }
  }

  next
}

// Returns the career as the step leaves it, or none if the rules refuse the step.
pub fn CareerRecord.add(edit self, step: Step) -> Career? {
  claim identical(result, stepped((old self).replay(), step))
  claim if result is some(next) { identical(@replay(), next) } else { identical(self, old self) }

  (before, count) = @replay_and_count()
  next = try stepped(before, step)
  @steps = @steps[..count] + [step]
  prove identical(career_after(Career(@number), @steps), some(next))
  next
}
