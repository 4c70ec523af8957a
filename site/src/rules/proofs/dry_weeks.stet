// Why no way of playing lasts out a year that the search can't.
part of dry_weeks

spec fn Supply.cards_of(self, rank: Int) -> Int {
  match self {
    :nothing => 0
    :pair(paired) => 2 * Int(rank == paired)
    :run(lowest) => Int(lowest <= rank <= lowest + 2)
  }
}

// Whether this keeper could send so much, and still be as well off as the other. A heart in hand is
// as good as one that's still to be paid for.
spec fn Keeper.outdoes(self, other: Keeper, sent: [Supply; 3]) -> Bool {
  @hearts >= other.hearts
    and Int(@hearts) + Int(@can_pay) >= Int(other.hearts) + Int(other.can_pay)
    and every index in 0..13 {
      @cards[index] - other.cards[index]
        >= sent[0].cards_of(index + 1) + sent[1].cards_of(index + 1) + sent[2].cards_of(index + 1)
    }
}

// Whether this week is no harder than the other, once it's been sent a supply.
spec fn Due.is_as_easy(self, other: Due, sent: Supply) -> Bool {
  @floods <= other.floods and (@takes_amends or not other.takes_amends) and match sent {
    :nothing => if @is_thirsty {
      other.is_thirsty
        and (@takes_pair or not other.takes_pair)
        and (@takes_run or not other.takes_run)
    }
    :pair(_) => @takes_pair
    :run(_) => @takes_run
  }
}

// The richer keeper sends what the poorer has sent already for the first three weeks, and otherwise
// copies the poorer.
proof fn more_never_hurts(rich: Keeper, easy: [Due], poor: Keeper, hard: [Due], sent: [Supply; 3]) {
  require rich.outdoes(poor, sent) and easy.size == hard.size
  require every ahead in 0..easy.size {
    easy[ahead].is_as_easy(hard[ahead], if ahead < 3 { sent[ahead] } else { :nothing })
  }

  claim if poor.can_last(hard) { rich.can_last(easy) }

  decreases hard.size

  if hard.size > 0 and poor.can_last(hard) {
    prove every supply in supplies {
      if poor.can_send(supply, hard[0]) and poor.after(supply, hard[0]).can_last(hard[1..]) {
        rich.can_last(easy)
      }
    } by {
      spec same = if sent[0] == :nothing and easy[0].is_thirsty { supply } else { sent[0] }
      spec later = [sent[1], sent[2], Supply.nothing]
      more_never_hurts(
        rich.after(same, easy[0]),
        easy[1..],
        poor.after(supply, hard[0]),
        hard[1..],
        later,
      )
    }
  }
}

// The search misses nothing by trying only single pairs and runs of three.
pub proof fn no_release_beats_the_search(game: Game, plan: Plan) {
  require game.allows(plan)

  spec (shown, shut) = (preview(game, plan), preview(game, Plan {}))
  claim if can_last_out(game, shown, :released) { can_last_out(game, shut, :undecided) }

  spec (rich, poor) = (keeper_of(game, shut[0].water), keeper_of(game, shown[0].water))
  spec (easy, hard) = (weeks_due(game, shut, :undecided), weeks_due(game, shown, :released))
  spec pair = if easy.size > 1 and easy[1].is_thirsty { pair_in(plan) } else { Supply.nothing }
  spec run = if easy.size > 2 and easy[2].is_thirsty { run_in(plan) } else { Supply.nothing }
  spec sent = [Supply.nothing, pair, run]
  prove every rank in 1..=13 {
    in_lake(shut[0].water, rank) - in_lake(shown[0].water, rank)
      >= at_gate(plan, :pairs, rank) + at_gate(plan, :runs, rank)
  } by {
    // This spares the prover a long search.
    released_cards_leave_the_lake(shut[0].water, shown[0].water, plan, rank)
  }

  a_gate_holds_its_supply(game, plan)
  prove rich.outdoes(poor, sent)
  prove every ahead in 0..easy.size {
    easy[ahead].is_as_easy(hard[ahead], if ahead < 3 { sent[ahead] } else { :nothing })
  } by {
    if ahead < 5 {
      a_release_only_adds_water(game, plan, ahead, :alderford)
      a_release_only_adds_water(game, plan, ahead, :saltmouth)
      only_pairs_and_runs_reach_alderford(game, plan, ahead)
    }
  }

  more_never_hurts(rich, easy, poor, hard, sent)
}

proof fn released_cards_leave_the_lake(before: Water, after: Water, plan: Plan, rank: Rank) {
  require every card: Card {
    Int(before.place_of(card) == :lake) - Int(after.place_of(card) == :lake)
      == Int(plan.gate_of(card) is not none)
  }

  claim in_lake(before, rank) - in_lake(after, rank)
    >= at_gate(plan, :pairs, rank) + at_gate(plan, :runs, rank)
}

spec fn pair_in(plan: Plan) -> Supply {
  if plan.cards_at(:pairs).first() is some(card) { :pair(card.rank()) } else { :nothing }
}

spec fn run_in(plan: Plan) -> Supply {
  if plan.cards_at(:runs).min_by(card => card.rank()) is some(card) and card.rank() <= 11 {
    :run(card.rank())
  } else {
    :nothing
  }
}

// Whatever the Pairs gate takes has a pair in it, and whatever the Runs gate takes a run of three.
proof fn a_gate_holds_its_supply(game: Game, plan: Plan) {
  require game.allows(plan)
  claim every rank in 1..=13 { pair_in(plan).cards_of(rank) <= at_gate(plan, :pairs, rank) }
  claim every rank in 1..=13 { run_in(plan).cards_of(rank) <= at_gate(plan, :runs, rank) }
  claim (pair_in(plan) == :nothing) == plan.cards_at(:pairs).is_empty()
  claim (run_in(plan) == :nothing) == plan.cards_at(:runs).is_empty()

  prove every gate: Gate {
    plan.cards_at(gate).is_empty() or gate.accepts(plan.cards_at(gate))
  } by {
    if plan.cards_at(gate).first() is some(card) { prove plan.gate_of(card) == gate }
  }

  if plan.cards_at(:runs).min_by(card => card.rank()) is some(lowest) {
    a_run_begins_with_three(plan.cards_at(:runs), lowest)
  }

  prove every rank in 1..=13 {
    at_gate(plan, :pairs, rank) == plan.cards_at(:pairs).count(card => card.rank() == rank)
  } by {
    a_rank_has_four_cards(plan.cards_at(:pairs), rank)
  }

  prove every rank in 1..=13 {
    at_gate(plan, :runs, rank) == plan.cards_at(:runs).count(card => card.rank() == rank)
  } by {
    a_rank_has_four_cards(plan.cards_at(:runs), rank)
  }
}

spec fn at_gate(plan: Plan, gate: Gate, rank: Rank) -> Int {
  Suit.all.count(suit => plan.gate_of(card_of(rank, suit)) == gate)
}

proof fn a_rank_has_four_cards(cards: [Card], rank: Rank) {
  require every later in 0..cards.size {
    every earlier in 0..later { cards[earlier] != cards[later] }
  }

  claim cards.count(card => card.rank() == rank)
    == Suit.all.count(suit => cards.has(card_of(rank, suit)))

  decreases cards.size

  if cards.size > 0 { a_rank_has_four_cards(cards[..cards.size - 1], rank) }
}

// The next week's search is the one that was made of the release.
pub proof fn the_search_goes_on(before: Game, plan: Plan, after: Game) {
  require after.follows(before, plan) and before.is_rainless()

  spec (shown, next) = (preview(before, plan), preview(after, Plan {}))
  claim if before.week() < before.week_count() + 4 {
    can_last_out(after, next, :undecided) == can_last_out(before, shown, :released)
  }

  spec (was, now) = (keeper_of(before, shown[0].water), keeper_of(after, next[0].water))
  spec (weeks, later) = (weeks_due(before, shown, :released), weeks_due(after, next, :undecided))
  if weeks.size > 0 {
    the_preview_comes_true(before, plan, after)
    agreeing_weeks_flood_alike(after.past[before.week()], shown[0], :alderford)
    agreeing_weeks_flood_alike(after.past[before.week()], shown[0], :saltmouth)
    prove after.harms() == before.harms() + shown[0].harm()
    prove every card: Card {
      (next[0].water.place_of(card) == :lake) == (shown[0].water.place_of(card) == :lake)
    }

    prove every rank in 1..=13 {
      in_lake(next[0].water, rank) == in_lake(shown[0].water, rank)
    } by {
      same_lake_has_same_ranks(next[0].water, shown[0].water, rank)
    }

    prove now == was.after(:nothing, weeks[0])
    prove every ahead in 0..later.size { later[ahead] == weeks[ahead + 1] } by {
      if ahead < 4 {
        agreeing_weeks_flood_alike(next[ahead], shown[ahead + 1], :alderford)
        agreeing_weeks_flood_alike(next[ahead], shown[ahead + 1], :saltmouth)
      }

      shut_gates_leave_towns_dry(after, 4, :alderford)
      shut_gates_leave_towns_dry(after, 4, :saltmouth)
    }

    prove later == weeks[1..]

    // It's too late to send anything for this week, so the search had only one way on.
    prove every supply in supplies { was.can_send(supply, weeks[0]) == (supply == :nothing) }
  }
}

proof fn same_lake_has_same_ranks(a: Water, b: Water, rank: Rank) {
  require every card: Card { (a.place_of(card) == :lake) == (b.place_of(card) == :lake) }
  claim in_lake(a, rank) == in_lake(b, rank)
}

// In the runoff it's too late for any release or amends, and only floods can do harm.
pub proof fn the_runoff_has_only_floods(game: Game) {
  spec shut = preview(game, Plan {})
  claim if game.week() >= game.week_count() {
    can_last_out(game, shut, :released) == can_last_out(game, shut, :undecided)
  }

  claim if game.status() == :survived { can_last_out(game, shut, :undecided) }

  spec weeks = weeks_due(game, shut, :undecided)
  if game.status() == :survived {
    prove every ahead in 0..weeks.size {
      weeks[ahead].floods == 0 and not weeks[ahead].is_thirsty
    } by {
      shut_gates_leave_towns_dry(game, ahead, :alderford)
      shut_gates_leave_towns_dry(game, ahead, :saltmouth)
    }

    calm_weeks_are_lasted(keeper_of(game, shut[0].water), weeks)
  }
}

proof fn calm_weeks_are_lasted(keeper: Keeper, weeks: [Due]) {
  require keeper.hearts > 0
    and every ahead in 0..weeks.size { weeks[ahead].floods == 0 and not weeks[ahead].is_thirsty }
  claim keeper.can_last(weeks)

  decreases weeks.size

  if weeks.size > 0 {
    calm_weeks_are_lasted(keeper.after(:nothing, weeks[0]), weeks[1..])
  }
}

// The search had already made them, in its first week.
pub proof fn the_search_counts_amends(before: Game, after: Game) {
  require after.follows_amends(before)
  claim can_last_out(after, preview(after, Plan {}), :undecided)
    == can_last_out(before, preview(before, Plan {}), :undecided)

  spec (shut, next) = (preview(before, Plan {}), preview(after, Plan {}))
  spec (was, now) = (keeper_of(before, shut[0].water), keeper_of(after, next[0].water))
  spec weeks = weeks_due(before, shut, :undecided)
  prove was.after(:nothing, weeks[0]) == now.after(:nothing, weeks[0])
}
