// Checks what's said of a rainless week against a search of every release and every week for
// amends.
import random { Rng }
import ./advice { advise }
import ./cards { Card, cards_where }
import ./game { Game, game_with, with_purse }
import ./gates { Gate, Plan }
import ./last_heart {
  counts_on_amends, loses_despite_amends_first, is_beyond_saving, throws_year_away,
}
import ./notation { written }
import ./preview { preview }
import ./variety { choose_plan, numbered_works }
import ./weather { Climate, parched, sunny }

// A set of the lake's cards has a bit for each of them.
data Way { plan: Plan, cards: Int, pairs: Int = 0, runs: Int = 0, suit: Int = 0 }

// The towns' lists have the cards that are due this week, and in each of the next four.
data Position {
  week: Int,
  lake: Int,
  alderford: [Int; 5],
  saltmouth: [Int; 5],
  hearts: Int,
  can_pay: Bool,
}

type Search { game: Game, ways: List<Way>, known: Map<Position, Bool> = Map() }

// Lists every way to load the gates, however wasteful.
fn Search.new(game: Game) -> Search {
  lake = game.lake()
  var ways: List<Way> = [Way { plan: Plan {}, cards: 0 }]
  for gate in Gate.all {
    earlier = copy ways
    for bits in 1..1 << lake.size {
      var cards = List<Card>()
      for bit, card in lake {
        if (bits >> bit) % 2 == 1 { cards.push(card) }
      }

      if not gate.accepts(cards) { continue }
      for way in earlier.filter(way => (way.cards & bits) == 0) {
        var larger = Way { ..way, cards: way.cards | bits }
        larger.plan.load(gate, cards)
        match gate {
          :pairs => larger.pairs = cards.size
          :runs => larger.runs = cards.size
          :suit => larger.suit = cards.size
        }

        ways.push(larger)
      }
    }
  }

  Search { game, ways }
}

fn Search.way_of(self, plan: Plan) -> Way {
  @ways.first_where(way => way.plan == plan) else panic("every release is listed")
}

fn Search.start(self) -> Position {
  var alderford = [0; 5], saltmouth = [0; 5]
  for ahead, outcome in preview(@game, Plan {}) {
    alderford[ahead] = outcome.arriving(:alderford)
    saltmouth[ahead] = outcome.arriving(:saltmouth)
  }

  Position {
    week: @game.week(),
    lake: (1 << @game.lake().size) - 1,
    alderford,
    saltmouth,
    hearts: @game.hearts(),
    can_pay: @game.amends == :affordable,
  }
}

fn Search.after(self, now: Position, way: Way) -> Position {
  (alderford, saltmouth) = (now.alderford, now.saltmouth)
  harms = Int(alderford[0] > 4 + @game.works.alderford_levee)
    + Int(saltmouth[0] > 5 + @game.works.saltmouth_levee)
    + Int(alderford[0] < 2 and @game.season_in(now.week) == :dry)
  Position {
    week: now.week + 1,
    lake: now.lake - way.cards,
    alderford: [alderford[1] + way.pairs, alderford[2] + way.runs, alderford[3], alderford[4], 0],
    saltmouth: [
      saltmouth[1],
      saltmouth[2] + way.suit,
      saltmouth[3] + way.pairs,
      saltmouth[4] + way.runs,
      0,
    ],
    hearts: now.hearts - harms,
    can_pay: now.can_pay,
  }
}

fn Search.amended(self, now: Position) -> Position? {
  if not now.can_pay or now.hearts == 3 or now.week >= @game.week_count() { return none }
  Position { ..now, hearts: now.hearts + 1, can_pay: false }
}

fn Search.survives(edit self, now: Position) -> Bool {
  if now.hearts <= 0 { return false }
  if now.week >= @game.week_count() + 5 { return true }
  if @known.get(now) is some(answer) { return answer }

  var is_found = @amended(now) is some(paid) and @survives(paid)
  for index in 0..if now.week < @game.week_count() { @ways.size } else { 1 } {
    if is_found { break }
    if (@ways[index].cards & ~now.lake) == 0 { is_found = @survives(@after(now, @ways[index])) }
  }

  @known[now] = is_found
  is_found
}

// Whether some way of playing survives the year.
pub fn can_survive(game: Game) -> Bool {
  require not has_rain_to_come(game)

  var search = Search(game)
  search.survives(search.start())
}

// The same, once this release has been played.
pub fn can_survive_after(game: Game, plan: Plan) -> Bool {
  require not has_rain_to_come(game)

  var search = Search(game)
  search.survives(search.after(search.start(), search.way_of(plan)))
}

pub fn has_rain_to_come(game: Game) -> Bool {
  List.filled_by(20, ahead => game.sky_in(game.week() + 1 + ahead)).any(sky => sky != :sun)
}

// Tries a dozen of the week's releases, and adds a word to `seen` for each kind of answer.
fn check_week(game: Game, edit rng: Rng, edit seen: Set<Text>) {
  var search = Search(game)
  now = search.start()
  has_hope = search.survives(now)
  expect is_beyond_saving(game) == not has_hope
  seen.add(if has_hope { "hope" } else { "no hope" })
  if game.status() != :playing { return }

  for way in rng.sample(search.ways, min(12, search.ways.size)) {
    next = search.after(now, way)
    leaves_hope = search.survives(next)
    expect throws_year_away(game, way.plan) == (has_hope and not leaves_hope)

    is_made_good = search.amended(now) is some(paid) and search.survives(search.after(paid, way))
    expect loses_despite_amends_first(game, preview(game, way.plan))
      == not (leaves_hope or is_made_good)
    if has_hope and not leaves_hope {
      seen.add(if is_made_good { "amends first" } else { "lost" })
    }

    if counts_on_amends(game, way.plan) {
      expect leaves_hope and not search.survives(Position { ..next, can_pay: false })
      seen.add("unless")
    }
  }
}

const every_answer: List<Text> = ["amends first", "hope", "lost", "no hope", "unless"]

// The end of a year, with up to two wet weeks to fill the rivers, and up to six dry ones. The cards
// come from a few ranks in a row, so that pairs and runs compete for them.
fn deal_last_weeks(edit rng: Rng) -> Game {
  (lowest, span) = (1 + rng.below(9), 5 + rng.below(9))
  pack = cards_where(card => lowest <= card.rank() < lowest + span)
  weeks = List.filled(rng.below(3), sunny) + List.filled(1 + rng.below(6), parched)
  game = game_with(
    written(rng.sample(pack, 3 + rng.below(8))),
    weeks: weeks,
    works: numbered_works(rng.below(2) * rng.below(54)),
  )
  if rng.chance(0.7) { with_purse(game, hearts: 2 + rng.below(2)) } else { game }
}

fn play_at_random(edit game: Game, edit rng: Rng) {
  if game.accepts_amends() and rng.chance(0.15) { game.make_amends() }
  plans = Search(game).ways.map(way => way.plan)
  is_waiting = game.status() != :playing or rng.chance(0.3)
  game.end_week(plans[if is_waiting { 0 } else { rng.below(plans.size) }])
}

test "with no rain to come, a year is said to be lost exactly when no way of playing survives it" {
  set_time_limit(120s)
  var seen = Set<Text>()
  for seed in 1..=400 {
    var rng = random.new(seed)
    var game = deal_last_weeks(edit rng)
    while not game.is_over() {
      check_week(game, edit rng, edit seen)
      play_at_random(edit game, edit rng)
    }
  }

  expect every_answer.all(word => seen.has(word))
}

test "the same holds in the last weeks of real years" {
  set_time_limit(120s)
  var seen = Set<Text>()
  for climate in Climate.all {
    for seed in 1..=20 {
      var game = Game(climate, seed, works: numbered_works(seed), affords_amends: seed % 4 > 0)
      var rng = random.new(seed)
      while not game.is_over() {
        if not has_rain_to_come(game) { check_week(game, edit rng, edit seen) }
        game.end_week(choose_plan(game, edit rng))
      }
    }
  }

  expect every_answer.all(word => seen.has(word))
}

test "a suggestion leaves a way to survive if any release does, with amends first if need be" {
  set_time_limit(120s)
  for seed in 1..=600 {
    var rng = random.new(seed)
    var game = deal_last_weeks(edit rng)
    while game.status() == :playing {
      var search = Search(game)
      (now, ways) = (search.start(), copy search.ways)
      advised = search.way_of(advise(game))
      for start in [now, search.amended(now) else now] {
        if not search.survives(search.after(start, advised)) {
          for way in ways { expect not search.survives(search.after(start, way)) }
        }
      }

      play_at_random(edit game, edit rng)
    }
  }
}
