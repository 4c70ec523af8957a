// Whether the cards in the lake can see a keeper through the year, once no rain is to come.
//
// The lake can't overflow then, so the only reason to release is Alderford's thirst. One pair or
// one run of three meets that, and floods nothing, so no larger release is worth trying.
import ./cards { Card, Suit, card_of }
import ./game { Game, full_hearts }
import ./gates { Gate, Plan, a_run_begins_with_three }
import ./outcome { Outcome }
import ./preview {
  a_release_only_adds_water, agreeing_weeks_flood_alike, only_pairs_and_runs_reach_alderford,
  preview, shut_gates_leave_towns_dry, the_preview_comes_true,
}
import ./standpoint { Standpoint }
import ./valley { Town, longest_journey }
import ./water { Water }

part proofs/dry_weeks

type Rank = Int where 1 <= it <= 13
type RunStart = Int where 1 <= it <= 11

// What's sent to Alderford for one week.
type Supply = nothing | pair(Rank) | run(lowest: RunStart)

// A week that's to come, as it would go if nothing more were released, and what could still help.
data Due { floods: u8, is_thirsty: Bool, takes_pair: Bool, takes_run: Bool, takes_amends: Bool }

// `cards` has how many of each rank are in the lake, from the aces up.
data Keeper { hearts: u8, can_pay: Bool, cards: [u8; 13] }

const supplies: List<Supply> = List.filled_by(13, index => Supply.pair(index + 1))
  + List.filled_by(11, index => Supply.run(index + 1))
  + [Supply.nothing]

// `outcomes` is the preview of the release, or of shut gates for a keeper who is undecided.
pub fn can_last_out(game: Game, outcomes: [Outcome], standpoint: Standpoint) -> Bool {
  require outcomes.size == 5

  keeper_of(game, outcomes[0].water).can_last(weeks_due(game, outcomes, standpoint))
}

fn keeper_of(game: Game, water: Water) -> Keeper {
  claim result.hearts == game.hearts() and result.can_pay == (game.amends == :affordable)
  claim every index in 0..13 { result.cards[index] == in_lake(water, index + 1) }

  var cards = [u8(0); 13]
  for index in 0..13 { cards[index] = u8(in_lake(water, index + 1)) }
  Keeper { hearts: u8(game.hearts()), can_pay: game.amends == :affordable, cards }
}

fn in_lake(water: Water, rank: Rank) -> Int {
  Suit.all.count(suit => water.place_of(card_of(rank, suit)) == :lake)
}

// The weeks from this one to the end of the longest runoff.
fn weeks_due(game: Game, outcomes: [Outcome], standpoint: Standpoint) -> List<Due> {
  List.filled_by(max(0, game.week_count() + longest_journey - 1 - game.week()), ahead => {
    (week, shown) = (game.week() + ahead, outcomes.get(ahead))
    is_thirsty = shown?.parches(:alderford) else (game.season_in(week) == :dry)
    Due {
      floods: u8(Town.all.count(town => shown is some(outcome) and outcome.floods(town))),
      is_thirsty,
      takes_pair: is_thirsty and ahead >= standpoint.settled_weeks(),
      takes_run: is_thirsty and ahead > standpoint.settled_weeks(),
      takes_amends: standpoint.leaves_time_for_amends(ahead) and week < game.week_count(),
    }
  })
}

fn Keeper.can_last(self, weeks: [Due]) -> Bool {
  if @hearts == 0 { return false }
  week = weeks.first() else return true
  supplies.any(supply => @can_send(supply, week) and @after(supply, week).can_last(weeks[1..]))
}

fn Keeper.can_send(self, supply: Supply, week: Due) -> Bool {
  match supply {
    :nothing => true
    :pair(rank) => week.takes_pair and @cards[rank - 1] >= 2
    :run(lowest) => week.takes_run and @cards[lowest - 1..lowest + 2].all(count => count >= 1)
  }
}

// Amends are made at the first chance, since nothing is gained by putting them off.
fn Keeper.after(self, supply: Supply, week: Due) -> Keeper {
  require @can_send(supply, week)

  var cards = @cards
  match supply {
    :nothing => {}
    :pair(rank) => cards[rank - 1] -= 2
    :run(lowest) => for index in lowest - 1..lowest + 2 { cards[index] -= 1 }
  }

  pays = @can_pay and week.takes_amends and @hearts < full_hearts
  harms = Int(week.floods) + Int(week.is_thirsty and supply == :nothing)
  Keeper {
    hearts: u8(max(0, Int(@hearts) + Int(pays) - harms)),
    can_pay: @can_pay and not pays,
    cards,
  }
}
