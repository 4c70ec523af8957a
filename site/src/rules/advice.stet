// Suggests a release by rules of thumb. It goes only by what the player can see.
import ./cards { Card }
import ./game { Game }
import ./gates { Gate, Plan }
import ./last_heart { count_harms, loses_despite_amends_first, is_beyond_saving }
import ./outcome { Outcome }
import ./preview { preview }
import ./standpoint { certain_weeks }

// A full lake has to shed five cards to stand a chance against a storm, which can take three pairs.
const largest_release = 6

// What things are worth, measured in power.
const certain_loss_cost = 100_000
const needing_amends_cost = 50_000
const overflow_cost = 6000
const heart_cost = 1000
const crowding_cost = 60
const saved_combination_worth = 150
const saved_card_worth = 20

pub fn advise(game: Game) -> Plan {
  claim if game.status() == :playing { game.refusal(result) is none }

  // Behind two levees, Saltmouth can take a suit that's longer still.
  largest = max(largest_release, game.works.limit(:saltmouth))
  var best = Plan {}, best_worth = worth(game, best) - drought_cost(game, best)
  for plan in candidates(game.lake(), largest) {
    var plan_worth = worth(game, plan)

    // This takes a search, which only a plan that could be the best is worth.
    if plan_worth > best_worth { plan_worth -= drought_cost(game, plan) }
    if plan_worth > best_worth and game.refusal(plan) is none {
      best = plan
      best_worth = plan_worth
    }
  }

  best
}

// Every way to load the gates from the lake.
fn candidates(lake: [Card], largest: Int) -> List<Plan> {
  handfuls = small_subsets(lake, largest)
  var plans: List<Plan> = [Plan {}]
  for gate in Gate.all {
    earlier = copy plans
    for cards in handfuls.filter(cards => gate.accepts(cards)) {
      for plan in earlier.filter(plan => cards.all(card => plan.gate_of(card) is none)) {
        var larger = plan
        larger.load(gate, cards)
        plans.push(larger)
      }
    }
  }

  plans
}

fn small_subsets(cards: [Card], largest: Int) -> List<List<Card>> {
  var subsets: List<List<Card>> = [[]]
  for card in cards {
    larger = subsets.filter(some_cards => some_cards.size < largest).map(it => it + [card])
    subsets.append(larger)
  }

  subsets
}

fn worth(game: Game, plan: Plan) -> Int {
  outcomes = preview(game, plan)
  kept = outcomes[0].water.cards_in(:lake)
  outcomes.sum(outcome => outcome.power())
    - loss_cost(game, outcomes, kept.size)
    - likely_harm(outcomes, kept) * heart_cost
    - overflow_risk(game, kept.size)
    + reserve_worth(game, outcomes, kept)
}

// With no rain to come, it's known for sure whether the cards that are kept can last out the year.
fn drought_cost(game: Game, plan: Plan) -> Int {
  if not game.is_rainless() or is_beyond_saving(game) { return 0 }
  if loses_despite_amends_first(game, preview(game, plan)) { certain_loss_cost } else { 0 }
}

// A year is lost if no rain could be light enough, or if no later release could save the last
// heart. Leaving that to amends is a last resort.
fn loss_cost(game: Game, outcomes: [Outcome], kept: Int) -> Int {
  if kept + game.next_sky().least > game.works.capacity() { return certain_loss_cost }
  if count_harms(outcomes, certain_weeks) < game.hearts() { return 0 }
  if loses_despite_amends_first(game, outcomes) { certain_loss_cost } else { needing_amends_cost }
}

// Later thirst can still be prevented, though for the first week of it, only a pair is fast enough.
fn likely_harm(outcomes: [Outcome], kept: [Card]) -> Int {
  count_harms(outcomes, if count_pairs(kept) > 0 { certain_weeks } else { certain_weeks + 1 })
}

fn overflow_risk(game: Game, kept: Int) -> Int {
  (next, later) = (game.sky_in(game.week() + 1), game.sky_in(game.week() + 2))
  amounts = next.most - next.least + 1
  overflowing = (kept + next.most - game.works.capacity()).clamp(0, amounts)

  // The rivers can carry only about four cards a week, so a second storm needs room made early.
  crowding = max(0, kept + next.most + later.most - 4 - game.works.capacity())
  overflow_cost * overflowing / amounts + crowding * crowding_cost
}

// Cards are worth keeping for later mills, and more so as the dry weeks come near.
fn reserve_worth(game: Game, outcomes: [Outcome], kept: [Card]) -> Int {
  if game.week() + 1 >= game.week_count() { return 0 }
  ranks = kept.sum(card => card.rank())
  if game.season_in(game.week() + 4) == :wet { return ranks }

  var thirsty_weeks = 0
  for week in game.week() + 2..game.week_count() {
    is_supplied =
      outcomes.get(week - game.week()) is some(outcome) and not outcome.parches(:alderford)
    if game.season_in(week) == :dry and not is_supplied { thirsty_weeks += 1 }
  }

  missing = max(0, thirsty_weeks - count_pairs(kept) - count_spare_runs(kept))
  ranks + min(kept.size, thirsty_weeks * 2) * saved_card_worth - missing * saved_combination_worth
}

fn rank_counts(cards: [Card]) -> List<Int> {
  List.filled_by(13, index => cards.count(card => card.rank() == index + 1))
}

fn count_pairs(cards: [Card]) -> Int { rank_counts(cards).sum(count => count / 2) }

// Counts the runs of three among the cards that aren't in a pair.
fn count_spare_runs(cards: [Card]) -> Int {
  var runs = 0, length = 0
  for count in rank_counts(cards) {
    length = if count % 2 == 1 { length + 1 } else { 0 }
    if length == 3 { (runs, length) = (runs + 1, 0) }
  }

  runs
}
