// One year at the dam, a week at a time.
import random { Rng }
import ./cards { Card }
import ./gates { Gate, Plan }
import ./outcome { Outcome }
import ./valley { Town }
import ./water { Water, counts_within_add_up, is_rain_step, next_place }
import ./weather { Climate, Season, Sky, Week }
import ./works { Works }

pub const full_hearts = 3

// A survivor has at least one heart, and winter restores another.
pub type FirstHearts = Int where 2 <= it <= full_hearts

pub type Status = playing | running_off | survived | overflowed | dismissed

// The purse changes during a year only by amends, so a year knows from its start whether they can
// be afforded. A single year has no purse.
pub type Amends = unaffordable | affordable | made

pub type CannotMakeAmends {}

pub type Refusal = year_is_over | gates_are_shut | not_in_lake | wrong_combination

pub type Game {
  pub readonly climate: Climate,
  pub readonly works: Works,
  pub readonly first_hearts: FirstHearts,
  pub readonly amends: Amends,
  pub readonly water: Water,
  pub readonly past: List<Outcome> = [],
  // These two are private because they hold the rain and the cards that are still to come.
  weeks: List<Week>,
  rng: Rng,
}
  // The lake and the rivers never have more than the largest lake and five weeks of storms, so
  // there are always cards enough for the rain.
  claim every weeks in 1..=5 { @water.count_within(weeks) <= 14 + 7 * weeks }
  // The upper bound only tells the prover that a list of a year's weeks fits in memory.
  claim 0 < @weeks.size <= 52
  // Amends only ever restore a heart that's missing.
  claim @first_hearts + Int(@amends == :made) - @past.sum(outcome => outcome.harm()) <= 3

// The same climate and seed always give the same weather and the same deal.
pub fn Game.new(
  climate: Climate,
  seed: Int,
  works: Works = Works {},
  first_hearts: FirstHearts = full_hearts,
  affords_amends: Bool = false,
) -> Game {
  claim result.works == works and result.hearts() == first_hearts
  claim result.amends == if affords_amends { :affordable } else { :unaffordable }
  claim result.climate == climate and result.week() == 0 and result.status() == :playing
  claim result.water.count_in(:lake) == result.rain_in(0) and result.water.count_in_rivers() == 0

  var rng = random.new(seed), water = Water()
  weeks = weather.draw_year(climate, edit rng)
  water.rain(weeks[0].rain, edit rng)
  amends: Amends = if affords_amends { :affordable } else { :unaffordable }
  Game { climate, works, first_hearts, amends, water, weeks, rng }
}

// Works, hearts and the purse change nothing else that a year begins with: its weather, its opening
// hand, or the shuffle of the cards to come.
pub proof fn works_leave_the_deal_alone(
  climate: Climate,
  seed: Int,
  works: Works,
  first_hearts: FirstHearts,
  affords_amends: Bool,
) {
  spec game =
    Game(climate, seed, works: works, first_hearts: first_hearts, affords_amends: affords_amends)
  claim identical(game, Game { ..Game(climate, seed), works, first_hearts, amends: game.amends })
}

// Weeks are counted from 0.
pub fn Game.week(self) -> Int { @past.size }

// The latest week to have begun. None begins after the one that takes the last heart.
pub fn Game.week_reached(self) -> Int {
  if @status() == :dismissed { @week() - 1 } else { @week() }
}

pub fn Game.week_count(self) -> Int { @weeks.size }

pub fn Game.season_in(self, week: Int) -> Season { @weeks.get(week)?.season else :runoff }

pub fn Game.sky_in(self, week: Int) -> Sky { @weeks.get(week)?.sky else :sun }

pub fn Game.next_sky(self) -> Sky { @sky_in(@week() + 1) }

// Whether no later week can bring rain.
pub fn Game.is_rainless(self) -> Bool {
  claim result == every week in @week() + 1..@week_count() { @sky_in(week).most == 0 }

  not (@weeks.find_last_where(week => week.sky.most > 0) is some(last) and last > @week())
}

pub fn Game.weeks_of(self, season: Season) -> List<Int> {
  List.filled_by(@weeks.size, week => week).filter(week => @season_in(week) == season)
}

// This is none for a week whose rain hasn't fallen.
pub fn Game.rain_in(self, week: Int) -> Size? {
  if week > @week() or (week == @week() and @hearts() == 0) { return none }
  @weeks.get(week)?.rain else 0
}

// How the valley stands now, which is as the last week left it.
pub fn Game.latest(self) -> Outcome {
  Outcome { season: @past.last()?.season else :wet, water: @water, works: @works }
}

pub fn Game.lake(self) -> List<Card> { @water.cards_in(:lake) }

pub fn Game.hearts(self) -> Int {
  claim result == max(0, @hearts_given() - @harms())
  claim result <= 3

  max(0, @first_hearts + Int(@amends == :made) - @past.sum(outcome => outcome.harm()))
}

// Those that the year began with, and one for amends.
spec fn Game.hearts_given(self) -> Int {
  if @amends == :made { @first_hearts + 1 } else { @first_hearts }
}

// All the floods and thirsty weeks so far, including those after the last week.
pub spec fn Game.harms(self) -> Int { @past.sum(outcome => outcome.harm()) }

pub fn Game.power(self) -> Int {
  claim result >= 0

  @past.sum(outcome => outcome.power())
}

pub fn Game.status(self) -> Status {
  spec has_held = @water.count_in(:lake) <= 12 + @works.dam
  spec is_keeper = has_held and @harms() < @hearts_given()
  claim (result == :overflowed) == not has_held
  claim (result == :dismissed) == (has_held and @harms() >= @hearts_given())
  claim (result == :playing) == (is_keeper and @week() < @week_count())

  // Nobody has survived while there's a card that could still flood a town.
  claim (result == :survived)
    == (is_keeper and @week() >= @week_count() and @water.count_in_rivers() == 0)

  if @water.count_in(:lake) > @works.capacity() { return :overflowed }
  if @hearts() == 0 { return :dismissed }
  if @week() < @week_count() { return :playing }
  if @water.count_in_rivers() > 0 { :running_off } else { :survived }
}

pub fn Game.is_over(self) -> Bool { @status() is :survived | :overflowed | :dismissed }

// Whether starting another year would throw some play away.
pub fn Game.is_under_way(self) -> Bool {
  claim result == (@week() > 0 and @status() is :playing | :running_off)

  @week() > 0 and not @is_over()
}

// There's a star for surviving, and two more that only a survivor can win.
pub fn Game.stars(self) -> Int {
  claim if @status() != :survived { result == 0 }
  claim if @status() == :survived {
    result
      == 1
        + Int(every outcome in @past { outcome.harm() == 0 })
        + Int(@power() >= @climate.power_goal)
  }

  Int(@status() == :survived) + Int(@has_harmed_nobody()) + Int(@has_met_goal())
}

pub fn Game.has_harmed_nobody(self) -> Bool {
  @status() == :survived and @past.all(outcome => outcome.harm() == 0)
}

pub fn Game.has_met_goal(self) -> Bool {
  @status() == :survived and @power() >= @climate.power_goal
}

// A year accepts amends even if it's beyond saving, since an old save may have them there. Whether
// a player can make them is up to last_heart.offers_amends.
pub fn Game.accepts_amends(self) -> Bool {
  @amends == :affordable and @status() == :playing and @hearts() < full_hearts
}

pub fn Game.make_amends(edit self) {
  claim succeeds == (old self).accepts_amends()
  claim if fails { identical(self, old self) } else { @follows_amends(old self) }

  if not @accepts_amends() { fail CannotMakeAmends {} }
  @amends = :made
}

// One heart is back, and all else is as it was, down to the cards that are still to come.
pub spec fn Game.follows_amends(self, before: Game) -> Bool {
  before.accepts_amends()
    and @hearts() == before.hearts() + 1
    and identical(self, Game { ..before, amends: :made })
}

// While the year is being played, the gates take any cards from the lake that fit them. During the
// runoff they take none, but the weeks still pass.
pub spec fn Game.allows(self, plan: Plan) -> Bool {
  match @status() {
    :playing => every card: Card {
      if plan.gate_of(card) is some(gate) {
        @water.place_of(card) == :lake and gate.accepts(plan.cards_at(gate))
      }
    }
    :running_off => plan.gates.is_empty()
    else => false
  }
}

pub fn Game.refusal(self, plan: Plan) -> Refusal? {
  claim (result is none) == @allows(plan)

  // The game is never stuck, since the player can always wait.
  claim if not @is_over() and plan.gates.is_empty() { result is none }

  if @is_over() { return :year_is_over }
  if @status() == :running_off and plan.gates.size > 0 { return :gates_are_shut }
  if plan.gates.any((card, _) => @water.place_of(card) != :lake) { return :not_in_lake }
  if not plan.fits_gates() { return :wrong_combination }
  none
}

// Opens the gates, lets the rivers flow, and then deals the next week's rain.
pub fn Game.end_week(edit self, plan: Plan) {
  claim succeeds == (old self).allows(plan)
  claim if fails { identical(self, old self) }
  claim if succeeds { @follows(old self, plan) }

  // A town floods exactly when the cards arriving together exceed its limit.
  claim if succeeds {
    every town: Town {
      @past[old @week()].floods(town)
        == ((old @water).count_bound_for(:river(town.reach), plan) > @works.limit(town))
    }
  }

  // The only way out of the lake is through a gate that accepts the combination.
  claim every card: Card {
    if old @water.place_of(card) == :lake and @water.place_of(card) != :lake {
      any gate: Gate {
        plan.cards_at(gate).has(card) and gate.accepts(plan.cards_at(gate))
      }
    }
  }

  if @refusal(plan) is some(reason) { fail reason }
  proof counts_within_add_up(@water)
  @water.flow(plan)
  proof counts_within_add_up(@water)
  prove every weeks in 1..=5 { @water.count_within(weeks) <= 7 + 7 * weeks }
  @past.push(Outcome { season: @season_in(@week()), water: @water, works: @works })
  if @rain_in(@week()) is some(rain) { @water.rain(rain, edit @rng) }
}

// No rain falls once the year is over, or the keeper has been dismissed.
spec fn Game.rain_due(self) -> Int {
  if @week() < @weeks.size and @harms() < @hearts_given() { @weeks[@week()].rain } else { 0 }
}

// The rain that a week deals is what the calendar and the logbook go on to show, and it's within
// the forecast.
pub proof fn the_rain_falls_as_forecast(before: Game, plan: Plan, after: Game) {
  require after.follows(before, plan)

  spec dealt = after.water.count_in(:lake) - before.water.count_bound_for(:lake, plan)
  claim if after.hearts() == 0 { dealt == 0 }
  claim if after.hearts() > 0 {
    after.rain_in(after.week()) == dealt
      and before.next_sky().least <= dealt <= before.next_sky().most
  }
}

// One week has passed, in which each card made its move, and then rain fell.
pub spec fn Game.follows(self, before: Game, plan: Plan) -> Bool {
  @climate == before.climate
    and @works == before.works
    and @first_hearts == before.first_hearts
    and @amends == before.amends
    and @weeks == before.weeks
    and @week() == before.week() + 1
    and @past[..before.week()] == before.past
    and @water.count_in(:lake) == before.water.count_bound_for(:lake, plan) + @rain_due()
    and (@rain_due() > 0 or @water == @past[before.week()].water)
    and @past[before.week()].season == before.season_in(before.week())
    and @past[before.week()].works == before.works
    and every card: Card {
      moved = next_place(before.water.place_of(card), card, plan)
      @past[before.week()].water.place_of(card) == moved
        and is_rain_step(moved, @water.place_of(card))
    }
}
