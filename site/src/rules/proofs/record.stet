// What the save promises: that it reads back, and what a week does to its game and its bests.
part of record

// A reload brings back the game that was saved.
pub proof fn a_record_reads_back(record: Record) {
  claim json.try_decode<Record>(json.encode(record)) == record
}

// The same game has gone on by a week, and a career's earlier years are as they were.
pub spec fn Record.follows_week(self, before: Record, plan: Plan) -> Bool {
  @setup() == before.setup()
    and @replay().follows(before.replay(), plan)
    and if before.replay_career() is some(was) and @replay_career() is some(now) {
      now.number == was.number and identical(now.earlier, was.earlier)
    }
}

// A saved week brings no loss that the record it was played from didn't foresee.
pub proof fn a_saved_week_goes_as_foreseen(seen: Record, plan: Plan, saved: Record) {
  require seen.replay().allows(plan) and saved.follows_week(seen, plan)

  spec (before, after) = (seen.replay(), saved.replay())
  claim if not seen.could_overflow(plan) { after.status() != :overflowed }

  // Only the last rain can put a year beyond saving unannounced, and nobody is dismissed so.
  spec is_known = is_beyond_saving(before) or seen.throws_year_away(plan)
  claim if is_known or after.is_rainless() == before.is_rainless() {
    is_beyond_saving(after) == is_known
  }

  claim if after.status() == :dismissed { is_known }

  the_forecast_can_be_trusted(before, plan, after)
  a_year_is_thrown_away_once(before, plan, after)
}

// A career never changes the climates' bests.
pub spec fn Record.keeps_best_years(self, before: Record) -> Bool {
  if @career is none { @has_noted_year(before, @replay()) } else { @bests == before.bests }
}

// A survived year counts, no other does, and no best is lost except to one that's at least as good.
spec fn Record.has_noted_year(self, before: Record, game: Game) -> Bool {
  if game.status() != :survived { return @bests == before.bests }
  @has_best_as_good_as(Best { climate: game.climate, stars: game.stars(), power: game.power() })
    and every climate: Climate {
      if before.best_in(climate) is some(best) { @has_best_as_good_as(best) }
    }
}

spec fn Record.has_best_as_good_as(self, other: Best) -> Bool {
  @best_in(other.climate) is some(best)
    and (best.stars > other.stars or (best.stars == other.stars and best.power >= other.power))
}

// Only a career that has ended can be the best, and then just if it beats the last best.
pub spec fn Record.keeps_best_career(self, before: Record) -> Bool {
  if @replay_career() is some(now) and now.is_over() and beats(now.score(), before.best_career) {
    @best_career == now.score()
  } else {
    @best_career == before.best_career
  }
}

spec fn beats(score: Score, best: Score?) -> Bool {
  other = best else return true
  if score.years != other.years { return score.years > other.years }
  if score.stars != other.stars { score.stars > other.stars } else { score.purse > other.purse }
}
