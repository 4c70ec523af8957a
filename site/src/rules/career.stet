// Five years at one dam, with a winter between each and the next, in which works can be built.
import json { Json }
import ./game { FirstHearts, Game, full_hearts }
import ./gates { Plan }
import ./weather { Climate, YearNumber, last_year }
import ./works { Work, Works }

pub const career_climates: List<Climate> = [:gentle, :stormy, :stormy, :monsoon, :monsoon]

pub const amends_price = 200

pub type CannotBuild {}

// `game` is the year that's being played, or the last one that was. Its works are all that have
// been built.
pub type Career {
  pub readonly number: YearNumber,
  pub readonly earlier: List<Game> = [],
  pub readonly game: Game,
}
  // There's no sixth year, and none after one that's lost.
  claim @earlier.size < 5 and every year in @earlier { year.status() == :survived }
  // Nothing is bought on credit, or with the power of a year that's still being played.
  claim savings(@earlier, @game) >= 0
  // Until amends are made, the year knows whether the purse covers them.
  claim @game.amends == :made or (@game.amends == :affordable) == (savings(@earlier, @game) >= 200)

// Years survived count first, then stars, and then the purse.
pub data Score { years: Int, stars: Int, purse: Int }

pub Score is Ordered
pub Score is Json

pub fn Career.new(number: YearNumber) -> Career {
  claim result.number == number and result.earlier.is_empty() and result.purse() == 0
  claim identical(result.game, Game(:gentle, number))

  Career { number, game: Game(career_climates[0], number) }
}

// Which of the five years `game` is, counting from 0.
pub fn Career.stage(self) -> Int { @earlier.size }

pub fn Career.year_number(self, stage: Size) -> YearNumber { (@number - 1 + stage) % last_year + 1 }

pub fn Career.years(self) -> List<Game> { @earlier + [@game] }

// What a year adds to the purse.
pub fn earnings(year: Game) -> Int {
  if year.status() == :survived { year.power() } else { 0 }
}

// The purse, before anything that `game` earns.
spec fn savings(earlier: [Game], game: Game) -> Int {
  amends = earlier.count(year => year.amends == :made) + Int(game.amends == :made)
  earlier.sum(year => year.power()) - game.works.price() - 200 * amends
}

// The power of the years that have been survived, less the price of the works and of the amends.
spec fn Career.balance(self) -> Int {
  survived = (@earlier + [@game]).filter(year => year.status() == :survived)
  amends = (@earlier + [@game]).count(year => year.amends == :made)
  survived.sum(year => year.power()) - @game.works.price() - 200 * amends
}

pub fn Career.purse(self) -> Int {
  claim result == @balance()
  claim result >= 0

  amends = @earlier.count(year => year.amends == :made) + Int(@game.amends == :made)
  earned = @earlier.sum(year => year.power()) + earnings(@game)
  earned - @game.works.price() - amends_price * amends
}

pub fn Career.score(self) -> Score {
  claim result.years == @years().count(year => year.status() == :survived)
  claim result.stars == @years().sum(year => year.stars()) and result.purse == @purse()

  Score {
    years: @earlier.size + Int(@game.status() == :survived),
    stars: @earlier.sum(year => year.stars()) + @game.stars(),
    purse: @purse(),
  }
}

pub fn Career.is_winter(self) -> Bool {
  claim result == (@game.status() == :survived and @stage() < 4)

  @game.status() == :survived and @stage() + 1 < career_climates.size
}

pub fn Career.is_over(self) -> Bool {
  claim result
    == (@game.status() is :overflowed | :dismissed
      or (@game.status() == :survived and @stage() == 4))

  @game.is_over() and not @is_winter()
}

// Whether beginning another game would throw some play away.
pub fn Career.is_under_way(self) -> Bool {
  claim if @is_winter() or @game.is_under_way() { result }
  claim if @stage() > 0 { result == not @is_over() }

  (@stage() > 0 or @game.week() > 0) and not @is_over()
}

pub fn Career.end_week(edit self, plan: Plan) {
  claim succeeds == (old @game).allows(plan)
  claim if fails { identical(self, old self) } else { @game.follows(old @game, plan) }
  claim @number == old @number and identical(@earlier, old @earlier)

  @game.end_week(plan)
}

pub fn Career.accepts_amends(self) -> Bool {
  claim result
    == (@game.status() == :playing
      and @game.hearts() < 3
      and @purse() >= 200
      and @game.amends != :made)

  @game.accepts_amends()
}

pub fn Career.make_amends(edit self) {
  claim succeeds == (old self).accepts_amends()
  claim if fails { identical(self, old self) } else { @follows_amends(old self) }

  @game.make_amends()
}

// The heart is paid for, and there are no more amends this year.
pub spec fn Career.follows_amends(self, before: Career) -> Bool {
  @number == before.number
    and identical(@earlier, before.earlier)
    and @game.follows_amends(before.game)
    and @balance() == before.balance() - 200
    and not @accepts_amends()
}

pub fn Career.next_climate(self) -> Climate { career_climates[@stage() + 1] }

pub fn Career.next_hearts(self) -> FirstHearts { min(@game.hearts() + 1, full_hearts) }

// Here and below, `works` has all that would then stand, and not just what's new.
pub fn Career.left_after(self, works: Works) -> Int {
  claim result == @balance() + @game.works.price() - works.price()

  @purse() - (works.price() - @game.works.price())
}

pub fn Career.can_build(self, works: Works) -> Bool {
  spec keeps_all = every work: Work { works.level(work) >= @game.works.level(work) }
  spec cost = works.price() - @game.works.price()
  claim result == (@is_winter() and keeps_all and cost <= @purse())

  // No winter is endless, since the keeper can always build nothing.
  claim if @is_winter() and works == @game.works { result }

  @is_winter()
    and Work.all.all(work => works.level(work) >= @game.works.level(work))
    and @left_after(works) >= 0
}

// Pays for the works, and begins the next year.
pub fn Career.end_winter(edit self, works: Works) {
  claim succeeds == (old self).can_build(works)
  claim if fails { identical(self, old self) } else { @follows_winter(old self, works) }

  if not @can_build(works) { fail CannotBuild {} }
  (number, left) = (@year_number(@stage() + 1), @left_after(works))
  next = Game(
    @next_climate(),
    number,
    works: works,
    first_hearts: @next_hearts(),
    affords_amends: left >= amends_price,
  )
  @earlier.push(replace(edit @game, next))
  prove savings(@earlier, @game) == left
}

// The years that were played are just as they were, the purse is what winter said would be left,
// and the next year has begun with the works and one more heart.
pub spec fn Career.follows_winter(self, before: Career, works: Works) -> Bool {
  climate = if @stage() <= 2 { Climate.stormy } else { :monsoon }
  year = if @number + @stage() > 9999 { @number + @stage() - 9999 } else { @number + @stage() }
  hearts = if before.game.hearts() == 1 { 2 } else { 3 }
  @number == before.number
    and identical(@earlier, before.earlier + [before.game])
    and @balance() == before.left_after(works)
    and identical(
      @game,
      Game(climate, year, works: works, first_hearts: hearts, affords_amends: @balance() >= 200),
    )
}
