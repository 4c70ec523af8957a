// Why no later play saves a year that last_heart.stet gives up on, and the specs that it's held to.
part of last_heart

spec fn floods_in(outcome: Outcome) -> Int {
  Int(outcome.floods(:alderford)) + Int(outcome.floods(:saltmouth))
}

spec fn thirst_in(outcome: Outcome) -> Int { Int(outcome.parches(:alderford)) }

// The certain harms are as many as the hearts left, and with the gates shut they aren't yet.
spec fn stakes_last_heart(game: Game, plan: Plan) -> Bool {
  (shown, shut) = (preview(game, plan), preview(game, Plan {}))
  shown.sum(floods_in) + thirst_in(shown[0]) + thirst_in(shown[1]) >= game.hearts()
    and shut.sum(floods_in) + thirst_in(shut[0]) < game.hearts()
}

// The hearts that outlast the certain harms, with amends if there's a week for them.
spec fn most_hearts_left(game: Game, outcomes: [Outcome], standpoint: Standpoint) -> Int {
  has_chance = is_week_for_amends(game, outcomes, standpoint, 0)
    or is_week_for_amends(game, outcomes, standpoint, 1)
    or is_week_for_amends(game, outcomes, standpoint, 2)
    or is_week_for_amends(game, outcomes, standpoint, 3)
    or is_week_for_amends(game, outcomes, standpoint, 4)
  hearts_ahead(game, outcomes, standpoint, 5) + Int(has_chance)
}

// Amends take a week of the year that begins with one or two hearts, and hasn't been played.
spec fn is_week_for_amends(
  game: Game,
  outcomes: [Outcome],
  standpoint: Standpoint,
  ahead: Int,
) -> Bool {
  game.amends == :affordable
    and not (ahead == 0 and standpoint == :released)
    and game.week() + ahead < game.week_count()
    and 1 <= hearts_ahead(game, outcomes, standpoint, ahead) <= 2
}

// The hearts that a week would begin with, if no amends were made.
spec fn hearts_ahead(game: Game, outcomes: [Outcome], standpoint: Standpoint, ahead: Int) -> Int {
  game.hearts()
    - (if ahead > 0 { floods_in(outcomes[0]) + thirst_in(outcomes[0]) } else { 0 })
    - (if ahead > 1 and standpoint != :undecided { thirst_in(outcomes[1]) } else { 0 })
    - (if ahead > 1 { floods_in(outcomes[1]) } else { 0 })
    - (if ahead > 2 { floods_in(outcomes[2]) } else { 0 })
    - (if ahead > 3 { floods_in(outcomes[3]) } else { 0 })
    - (if ahead > 4 { floods_in(outcomes[4]) } else { 0 })
}

// A year gets beyond saving by just the release that's said to throw it away, or by its last rain,
// and then stays so.
pub proof fn a_year_is_thrown_away_once(before: Game, plan: Plan, after: Game) {
  require before.allows(plan) and after.follows(before, plan)

  spec is_known = is_beyond_saving(before) or throws_year_away(before, plan)
  claim if is_known { is_beyond_saving(after) }
  claim if before.is_rainless() == after.is_rainless() { is_beyond_saving(after) == is_known }

  // The last rain dismisses nobody before they've seen the week that it brings.
  claim if after.status() == :dismissed { is_known }

  certain_harms_stay_certain(before, plan, after)
  if before.is_rainless() {
    prove after.is_rainless()
    no_release_beats_the_search(before, plan)
    the_search_goes_on(before, plan, after)
  }
}

// A year that's beyond saving has been judged with its amends already counted.
pub proof fn amends_were_counted(before: Game, after: Game) {
  require after.follows_amends(before)
  claim is_beyond_saving(after) == is_beyond_saving(before)

  the_search_counts_amends(before, after)
}

// A week with this release, whatever rain falls, or else amends.
spec fn is_step(before: Game, plan: Plan, after: Game) -> Bool {
  (before.allows(plan) and after.follows(before, plan)) or after.follows_amends(before)
}

// `later` has the game after each step. Whatever is released, whatever rain falls, and whenever
// amends are made, a year isn't survived once it's beyond saving or has been thrown away.
pub proof fn no_later_play_saves_it(before: Game, plans: [Plan], later: [Game]) {
  require plans.size == later.size and plans.size > 0
  require is_beyond_saving(before)
    or (throws_year_away(before, plans[0]) and later[0].follows(before, plans[0]))
  require is_step(before, plans[0], later[0])
  require every step in 1..later.size { is_step(later[step - 1], plans[step], later[step]) }

  spec last = later.size - 1
  claim is_beyond_saving(later[last]) and later[last].status() != :survived

  decreases later.size

  if last > 0 { no_later_play_saves_it(before, plans[..last], later[..last]) }
  spec previous = if last > 0 { later[last - 1] } else { before }
  if later[last].follows_amends(previous) {
    amends_were_counted(previous, later[last])
  } else {
    a_year_is_thrown_away_once(previous, plans[last], later[last])
  }
}

// Nor is a year survived without amends, once a release has counted on them.
pub proof fn only_amends_save_it(before: Game, plans: [Plan], later: [Game]) {
  require plans.size == later.size and plans.size > 0
  require counts_on_amends(before, plans[0]) and later[0].follows(before, plans[0])
  require every week in 1..later.size { later[week].follows(later[week - 1], plans[week]) }

  spec last = later.size - 1
  claim is_short_of_hearts(later[last]) and later[last].status() != :survived

  decreases later.size

  if last > 0 { only_amends_save_it(before, plans[..last], later[..last]) }
  certain_harms_stay_certain(
    if last > 0 { later[last - 1] } else { before },
    plans[last],
    later[last],
  )
}

// Whatever rain falls, certain harms take the last heart from just the release that makes them so.
proof fn certain_harms_stay_certain(before: Game, plan: Plan, after: Game) {
  require after.follows(before, plan)
  claim certain_harms_dismiss(after, preview(after, Plan {}), :undecided)
    == (certain_harms_dismiss(before, preview(before, Plan {}), :undecided)
      or loses_to_certain_harms(before, plan))
  claim is_short_of_hearts(after)
    == (is_short_of_hearts(before) or leaves_short_of_hearts(before, plan))

  spec shown = preview(before, plan)
  spec shut = preview(before, Plan {})
  spec next = preview(after, Plan {})
  five_weeks_add_up(shown)
  five_weeks_add_up(shut)
  five_weeks_add_up(next)

  // What was certain has now either happened, or can't be prevented.
  the_preview_comes_true(before, plan, after)
  agreeing_weeks_flood_alike(after.past[before.week()], shown[0], :alderford)
  agreeing_weeks_flood_alike(after.past[before.week()], shown[0], :saltmouth)
  prove after.harms() == before.harms() + shown[0].harm()
  prove every ahead in 1..5 {
    floods_in(next[ahead - 1]) == floods_in(shown[ahead])
      and thirst_in(next[ahead - 1]) == thirst_in(shown[ahead])
  } by {
    agreeing_weeks_flood_alike(next[ahead - 1], shown[ahead], :alderford)
    agreeing_weeks_flood_alike(next[ahead - 1], shown[ahead], :saltmouth)
  }

  shut_gates_leave_towns_dry(after, 4, :alderford)
  shut_gates_leave_towns_dry(after, 4, :saltmouth)
  prove shown[0].harm() + count_harms(next, 1) == count_harms(shown, 2)

  // And what couldn't be prevented was certain.
  prove every ahead in 0..5 { floods_in(shut[ahead]) <= floods_in(shown[ahead]) } by {
    a_release_only_adds_water(before, plan, ahead, :alderford)
    a_release_only_adds_water(before, plan, ahead, :saltmouth)
  }

  a_release_only_adds_water(before, plan, 0, :alderford)
}

proof fn empty_rivers_flood_nothing(game: Game) {
  claim if game.water.count_in_rivers() == 0 {
    every ahead in 0..5 { floods_in(preview(game, Plan {})[ahead]) == 0 }
  }

  if game.water.count_in_rivers() == 0 {
    prove every ahead in 0..5 { floods_in(preview(game, Plan {})[ahead]) == 0 } by {
      // The prover needs only one of these, but the claim is about both towns.
      shut_gates_leave_towns_dry(game, ahead, :alderford)
      shut_gates_leave_towns_dry(game, ahead, :saltmouth)
    }
  }
}

proof fn five_weeks_add_up(weeks: [Outcome]) {
  require weeks.size == 5
  claim weeks.sum(floods_in)
    == floods_in(weeks[0])
      + floods_in(weeks[1])
      + floods_in(weeks[2])
      + floods_in(weeks[3])
      + floods_in(weeks[4])

  prove every count in 0..5 {
    weeks[..count + 1].sum(floods_in) == weeks[..count].sum(floods_in) + floods_in(weeks[count])
  }
}
