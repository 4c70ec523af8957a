// What's saved between visits. It has the moves and not the position, and the game is played again
// from them, so nothing that's stored can put the game in a state that the rules don't allow.
import json { Json }
import ./career { Career, Score }
import ./career_record { CareerRecord }
import ./dangers { the_forecast_can_be_trusted, worst_excess }
import ./game { Game }
import ./gates { Plan }
import ./last_heart {
  a_year_is_thrown_away_once, amends_were_counted, is_beyond_saving, offers_amends,
}
import ./moves { Release, move_of, plan_of }
import ./replay { Playable, add_step, after_all, moves_only_pass_weeks, replay_from }
import ./weather { Climate, YearNumber }
import ./works { Works }

part proofs/record

// The best year that's been survived in a climate. Stars count first, and then power.
pub data Best { climate: Climate, stars: Int, power: Int }

// A game that can be begun, or named in a link.
pub type Setup = year(Climate, YearNumber) | career(YearNumber)

// If there's a career, it's the saved game, and the first three fields aren't played.
pub data Record {
  climate: Climate,
  year: YearNumber,
  moves: List<List<Release>> = [],
  bests: List<Best> = [],
  career: CareerRecord? = none,
  best_career: Score? = none,
}

pub Best is Json
pub Record is Json

pub fn Setup.number(self) -> YearNumber {
  match self {
    :year(_, number) | :career(number) => number
  }
}

pub fn Setup.with_number(self, number: YearNumber) -> Setup {
  match self {
    :year(climate, _) => :year(climate, number)
    :career(_) => :career(number)
  }
}

pub fn Record.setup(self) -> Setup {
  if @career is some(saved) { :career(saved.number) } else { :year(@climate, @year) }
}

// The year that's being played, or the last one that was.
pub fn Record.replay(self) -> Game {
  claim if @career is none { identical(result, @replay_year()) }
  claim if @career is some(saved) { identical(result, saved.replay().game) }

  if @replay_career() is some(career) { career.game } else { @replay_year() }
}

pub fn Record.replay_career(self) -> Career? { (try @career).replay() }

// Whether beginning another game would throw some play away.
pub fn Record.is_under_way(self) -> Bool {
  claim result
    == (@replay().is_under_way() or (@replay_career() is some(career) and career.is_under_way()))

  if @replay_career() is some(career) {
    career.is_under_way()
  } else {
    @replay_year().is_under_way()
  }
}

fn Record.replay_year(self) -> Game {
  // Whatever was played before it, a single year has no works, and begins with three hearts.
  claim result.works == Works {} and result.first_hearts == 3

  // Nor has it a purse to make amends from.
  claim result.amends == :unaffordable

  spec start = Game(@climate, @year)
  claim result.climate == @climate and result.week() <= @moves.size
  claim identical(after_all(start, @moves[..result.week()]), some(result))
  claim if result.week() < @moves.size { not result.allows(plan_of(@moves[result.week()])) }
  claim if after_all(start, @moves) is some(last) { identical(result, last) }

  replayed = replay_from(Game(@climate, @year), @moves)
  proof moves_only_pass_weeks(start, @moves[..replayed.count])
  replayed.game
}

// `seen` is the record that the player was shown. Returns whether the game was started.
pub fn Record.start(edit self, seen: Record, setup: Setup) -> Bool {
  // Nobody loses a game in progress that they weren't shown.
  spec is_at_stake = old self != seen and (old self).is_under_way()
  claim result == not is_at_stake
  claim if is_at_stake { identical(self, old self) }
  claim @bests == old @bests and @best_career == old @best_career
  claim if not is_at_stake {
    match setup {
      :year(climate, year) => @career is none and identical(@replay(), Game(climate, year))
      :career(number) => identical(@replay_career(), some(Career(number)))
    }
  }

  if self != seen and @is_under_way() { return false }
  fresh = match setup {
    :year(climate, year) => Record { climate, year }
    :career(number) => Record { climate: :gentle, year: number, career: CareerRecord { number } }
  }

  self = Record { ..fresh, bests: @bests, best_career: @best_career }
  true
}

pub fn Record.could_overflow(self, plan: Plan) -> Bool { worst_excess(@replay(), plan) > 0 }

pub fn Record.throws_year_away(self, plan: Plan) -> Bool {
  // Nobody is asked about a year that's lost whatever is done.
  claim if is_beyond_saving(@replay()) { not result }

  last_heart.throws_year_away(@replay(), plan)
}

pub fn Record.counts_on_amends(self, plan: Plan) -> Bool {
  last_heart.counts_on_amends(@replay(), plan)
}

// `seen` is the record whose game the plan was previewed on. This does nothing if another tab has
// changed the record since, or if the game refuses the plan.
pub fn Record.end_week(edit self, seen: Record, plan: Plan) {
  spec is_accepted = old self == seen and seen.replay().allows(plan)
  claim if not is_accepted { identical(self, old self) }
  claim if is_accepted { @follows_week(seen, plan) }
  claim if is_accepted { @keeps_best_years(seen) }
  claim if is_accepted { @keeps_best_career(seen) }

  if self != seen { return }
  move = move_of(plan)
  if edit @career is some(saved) {
    if saved.add(:week(move)) is some(career) { @note_career(career) }
  } else {
    if @add_to_year(move) is some(game) { @note_year(game) }
  }
}

// Returns the single year as the move leaves it, or none if the rules refuse the move.
fn Record.add_to_year(edit self, move: List<Release>) -> Game? {
  claim identical(result, (old self).replay_year().after(move))
  claim if result is some(next) {
    identical(@replay_year(), next)
  } else {
    identical(self, old self)
  }

  add_step(Game(@climate, @year), edit @moves, move)
}

// `seen` is the record whose winter the works were chosen in. This does nothing if another tab has
// changed the record since, or if the works can't be built.
pub fn Record.end_winter(edit self, seen: Record, works: Works) {
  claim if old self == seen and seen.replay_career() is some(was) and was.can_build(works) {
    @replay_career() is some(now) and now.follows_winter(was, works)
  } else {
    identical(self, old self)
  }

  claim @bests == old @bests and @best_career == old @best_career

  if self != seen { return }
  if edit @career is some(saved) { _ = saved.add(:winter(works)) }
}

// `seen` is the record that the player was shown. This does nothing, and returns false, if another
// tab has changed the record since, or if amends aren't on offer.
pub fn Record.make_amends(edit self, seen: Record) -> Bool {
  claim result
    == (old self == seen
      and seen.replay_career() is some(was)
      and was.accepts_amends()
      and not is_beyond_saving(was.game))
  claim if result {
    seen.replay_career() is some(was) and @replay_career() is some(now) and now.follows_amends(was)
  } else {
    identical(self, old self)
  }

  claim @bests == old @bests and @best_career == old @best_career
  claim is_beyond_saving(@replay()) == is_beyond_saving((old self).replay())

  // Nobody pays for a heart and is left with a year that can't be saved.
  claim if self != old self and @replay() returns game { not is_beyond_saving(game) }

  if self != seen or not offers_amends(@replay()) { return false }
  edit saved = @career else return false
  career = saved.add(:amends) else return false
  proof amends_were_counted(seen.replay(), career.game)
  true
}

pub fn Record.best_in(self, climate: Climate) -> Best? {
  @bests.first_where(best => best.climate == climate)
}

// Keeps a single year as its climate's best, if it's been survived and is better.
fn Record.note_year(edit self, game: Game) {
  claim identical(self, Record { ..old self, bests: @bests })
  claim @has_noted_year(old self, game)

  if game.status() != :survived { return }
  latest = Best { climate: game.climate, stars: game.stars(), power: game.power() }
  if @best_in(game.climate) is some(best)
      and (best.stars, best.power) >= (latest.stars, latest.power) {
    return
  }

  @bests.retain(best => best.climate != game.climate)
  @bests.push(latest)
}

// Keeps a career as the best, if it has ended and is better.
fn Record.note_career(edit self, career: Career) {
  if not career.is_over() { return }
  latest = career.score()
  if @best_career is some(best) and best >= latest { return }
  @best_career = latest
}
