// A saved career. It has no purse, hearts or results, only what the keeper did, which is played
// again from the first week.
import json { Json }
import ./career { Career }
import ./moves { Step }
import ./replay { Playable, add_step, replay_from }
import ./weather { YearNumber }

pub data CareerRecord { number: YearNumber, steps: List<Step> = [] }

pub CareerRecord is Json

pub fn CareerRecord.replay(self) -> Career { replay_from(Career(@number), @steps).game }

// Returns the career as the step leaves it, or none if the rules refuse the step.
pub fn CareerRecord.add(edit self, step: Step) -> Career? {
  claim identical(result, (old self).replay().after(step))
  claim if result is some(next) { identical(@replay(), next) } else { identical(self, old self) }

  add_step(Career(@number), edit @steps, step)
}
