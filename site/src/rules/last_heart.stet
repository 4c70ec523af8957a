// When a release is sure to take the last heart, and when it's too late to save it.
//
// It all comes down to `is_dismissal_sure`, which is asked from three standpoints:
//
//   :undecided   is_beyond_saving             The year is lost, whatever is done.
//   :planned     loses_despite_amends_first   This release loses it, even after amends.
//   :released    throws_year_away             This release loses it, if it's played now.
import ./dangers { Danger, dangers, threatens }
import ./dry_weeks {
  can_last_out, no_release_beats_the_search, the_runoff_has_only_floods, the_search_counts_amends,
  the_search_goes_on,
}
import ./game { Game, full_hearts }
import ./gates { Plan }
import ./outcome { Outcome }
import ./preview {
  a_release_only_adds_water, agreeing_weeks_flood_alike, preview, shut_gates_leave_towns_dry,
  the_preview_comes_true,
}
import ./standpoint { Standpoint, certain_weeks }
import ./valley { Town }

part proofs/last_heart

// Whether the last heart is lost whatever is released, and whenever amends are made.
pub fn is_beyond_saving(game: Game) -> Bool {
  claim if game.status() == :dismissed { result }
  claim if game.status() == :survived { not result }

  // No year begins so, if it has any rain to come.
  claim if game.week() == 0 and game.water.count_in_rivers() == 0 and not game.is_rainless() {
    not result
  }

  proof empty_rivers_flood_nothing(game)
  proof the_runoff_has_only_floods(game)
  is_dismissal_sure(game, preview(game, Plan {}), :undecided)
}

// Whether the player can make amends now.
pub fn offers_amends(game: Game) -> Bool { game.accepts_amends() and not is_beyond_saving(game) }

// Whether this is the release that puts the year beyond saving.
pub fn throws_year_away(game: Game, plan: Plan) -> Bool {
  claim if game.amends != :affordable and not game.is_rainless() {
    result == stakes_last_heart(game, plan)
  }

  // With no rain to come it may be an earlier release, but it's never a later one.
  claim if game.amends != :affordable and stakes_last_heart(game, plan) {
    result or is_beyond_saving(game)
  }

  claim if loses_to_certain_harms(game, plan) { result or is_beyond_saving(game) }

  // During the runoff there's nothing left to decide.
  claim if game.status() == :running_off and game.allows(plan) { not result }

  proof maps_go_by_entries()
  proof the_runoff_has_only_floods(game)
  proof five_weeks_add_up(preview(game, plan))
  proof five_weeks_add_up(preview(game, Plan {}))
  is_dismissal_sure(game, preview(game, plan), :released) and not is_beyond_saving(game)
}

// Whether this release would throw the year away, but that amends in a later week could save it.
pub fn counts_on_amends(game: Game, plan: Plan) -> Bool {
  claim result
    == (stakes_last_heart(game, plan)
      and not throws_year_away(game, plan)
      and not is_beyond_saving(game))
  claim if result {
    game.amends == :affordable and game.week() + 1 < game.week_count()
  }

  leaves_short_of_hearts(game, plan)
    and not throws_year_away(game, plan)
    and not is_beyond_saving(game)
}

// Whether a release with this preview takes the last heart, even with amends before it or after.
pub fn loses_despite_amends_first(game: Game, outcomes: [Outcome]) -> Bool {
  is_dismissal_sure(game, outcomes, :planned)
}

// Whether the certain harms are reason enough, if a release throws the year away.
pub fn loses_to_certain_harms(game: Game, plan: Plan) -> Bool {
  certain_harms_dismiss(game, preview(game, plan), :released)
}

// The harms that no later release could prevent, with the earliest first.
pub fn certain_harms(game: Game, plan: Plan) -> List<Danger> {
  claim every danger: Danger {
    result.has(danger)
      == (threatens(danger, game, plan)
        and (danger is :flood(_, _) or (danger is :thirst(_, week) and week <= game.week() + 1)))
  }

  dangers(game, plan).filter(danger => match danger {
    :flood(_, _) => true
    :thirst(_, week) => week - game.week() < certain_weeks
    :will_overflow(_) | :may_overflow(_) => false
  })
}

// Counts every flood, and the thirst in the first few weeks.
pub fn count_harms(outcomes: [Outcome], thirsty_weeks: Int) -> Int {
  claim result == outcomes.sum(floods_in) + outcomes[..thirsty_weeks].sum(thirst_in)

  floods = outcomes.sum(outcome => Town.all.count(town => outcome.floods(town)))
  floods + outcomes[..thirsty_weeks].count(outcome => outcome.parches(:alderford))
}

// While rain can still come, only the certain harms count. After that, the cards that are kept are
// all there'll be, so later thirst counts too.
fn is_dismissal_sure(game: Game, outcomes: [Outcome], standpoint: Standpoint) -> Bool {
  certain_harms_dismiss(game, outcomes, standpoint)
    or (game.is_rainless() and not can_last_out(game, outcomes, standpoint))
}

// Whether the certain harms take the last heart, even with any amends that there's still time for.
fn certain_harms_dismiss(game: Game, outcomes: [Outcome], standpoint: Standpoint) -> Bool {
  require outcomes.size == 5
  claim result == (most_hearts_left(game, outcomes, standpoint) <= 0)

  var hearts = game.hearts(), has_chance = false
  for ahead, outcome in outcomes {
    invariant hearts == hearts_ahead(game, outcomes, standpoint, ahead)
    invariant has_chance
      == any week in 0..ahead { is_week_for_amends(game, outcomes, standpoint, week) }

    is_open = standpoint.leaves_time_for_amends(ahead) and game.week() + ahead < game.week_count()
    if is_open and game.amends == :affordable and 0 < hearts < full_hearts { has_chance = true }
    hearts -= count_harms([outcome], Int(ahead < standpoint.settled_weeks()))
  }

  hearts + Int(has_chance) <= 0
}

// Whether the harms that no release can prevent are as many as the hearts left.
fn is_short_of_hearts(game: Game) -> Bool {
  claim if result { game.status() != :survived }

  proof empty_rivers_flood_nothing(game)
  count_harms(preview(game, Plan {}), Standpoint.undecided.settled_weeks()) >= game.hearts()
}

// Whether this is the release that makes them so.
fn leaves_short_of_hearts(game: Game, plan: Plan) -> Bool {
  count_harms(preview(game, plan), certain_weeks) >= game.hearts() and not is_short_of_hearts(game)
}
