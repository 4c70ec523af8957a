// The three points in a week from which a keeper's chances are judged.

// Later releases can only add to a flood. But the next one can't reach Alderford for two weeks, so
// once a release is chosen, thirst is certain this week and next, and can be prevented after that.
pub const certain_weeks = 2

pub type Standpoint =
  // The week's release is still to be chosen.
  | undecided
  // It's been chosen, and amends could be made before it's played.
  | planned
  // It's been played, so amends have to wait for a later week.
  | released

// How many weeks, from this one, are too soon for any more water to reach Alderford. An undecided
// keeper can still send a pair for next week.
pub fn Standpoint.settled_weeks(self) -> Int {
  if self == :undecided { certain_weeks - 1 } else { certain_weeks }
}

// Whether it's not yet too late for amends in the week that's so far ahead.
pub fn Standpoint.leaves_time_for_amends(self, ahead: Int) -> Bool {
  ahead > 0 or self != :released
}
