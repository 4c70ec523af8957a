// Plays whole years on the page, blunders and all, and reads each week back against the timetable.
import random
import test_tabs { BrowserTab, css, open_tab, wait }
import ./player {
  afloat_at, end_week, heard_at, hearts, load, logbook, open_saved, open_year, power, previewed_at,
  question, warnings,
}
import ./rules/cards { cards_where }
import ./rules/every_way { hopes }
import ./rules/game { Game }
import ./rules/gates { Gate, Plan }
import ./rules/notation { written }
import ./rules/record { advised_spring }
import ./rules/timetable { Shipment, Totals, totals_in }
import ./rules/variety { choose_plan }
import ./rules/weather { Climate, Sky }
import ./rules/works { Works }

with test_tabs

// What the timetable says of one week.
data Due { totals: Totals, is_dry: Bool, limits: (Int, Int) }

fn due_in(week: Int, game: Game, shipments: [Shipment]) -> Due {
  is_dry = game.season_in(week) == :dry
  limits = (4 + game.works.alderford_levee, 5 + game.works.saltmouth_levee)
  Due { totals: totals_in(week, shipments, is_dry, game.works), is_dry, limits }
}

fn Due.floods_alderford(self) -> Bool { @totals.alderford > @limits.0 }

fn Due.floods_saltmouth(self) -> Bool { @totals.saltmouth > @limits.1 }

fn Due.is_thirsty(self) -> Bool { @is_dry and @totals.alderford < 2 }

fn Due.harms(self) -> List<Text> {
  var harms = List<Text>()
  if @floods_alderford() { harms.push("Alderford flooded") }
  if @floods_saltmouth() { harms.push("Saltmouth flooded") }
  if @is_thirsty() { harms.push("Alderford went thirsty") }
  harms
}

fn check_preview(tab: BrowserTab, weeks: [Due]) {
  expect previewed_at(tab, "alderford") == weeks.map(due => "{due.totals.alderford}").join(" ")
  expect previewed_at(tab, "saltmouth") == weeks.map(due => "{due.totals.saltmouth}").join(" ")
  expect tab.texts(css(".preview .power")) == weeks.map(due => "+{due.totals.power}")
  for ahead, due in weeks {
    marks = ["alderford.flood", "saltmouth.flood", "alderford.thirst", "saltmouth.thirst"]
    expect marks.map(mark => tab.count(css(".ahead-{ahead} .gauge-{mark}")) == 1)
      == [due.floods_alderford(), due.floods_saltmouth(), due.is_thirsty(), false]
  }
}

// No flood is coming, and no thirst that this week's release could reach.
fn is_calm(weeks: [Due]) -> Bool {
  not weeks.any(due => due.floods_alderford() or due.floods_saltmouth())
    and not weeks[..3].any(due => due.is_thirsty())
}

// Spells out every flood, and the thirst in the first few weeks.
fn spelled_out(week: Int, weeks: [Due], thirsty_weeks: Int) -> List<Text> {
  var expected = List<Text>()
  for ahead, due in weeks {
    number = week + ahead + 1
    if due.floods_alderford() { expected.push("Alderford floods in week {number}.") }
    if due.is_thirsty() and ahead < thirsty_weeks {
      expected.push("Alderford has no water coming for week {number}.")
    }

    if due.floods_saltmouth() { expected.push("Saltmouth floods in week {number}.") }
  }

  expected
}

// A lost year comes first. Every flood is spelled out, and so is any thirst that this week's
// release could reach.
fn check_warnings(tab: BrowserTab, week: Int, weeks: [Due], has_hope: Bool) {
  lines = warnings(tab)
  expect (lines.first() == "This year can't be saved.") == not has_hope
  expect lines[Int(not has_hope)..].filter(line => not line.contains("overflow"))
    == spelled_out(week, weeks, 3)
}

// A screen reader hears each waiting card at its own gate, and no other card there.
fn check_gates(tab: BrowserTab, plan: Plan) {
  for gate in Gate.all {
    heard = heard_at(tab, gate.name).join(" ")
    expect cards_where(card => heard.contains(card.name())) == plan.cards_at(gate)
  }
}

fn check_forecast(tab: BrowserTab, sky: Sky) {
  forecast = match sky {
    :sun => "No rain"
    :drizzle => "Drizzle, 1–2 cards"
    :showers => "Showers, 2–4 cards"
    :downpour => "Downpour, 4–5 cards"
    :storm => "Storm, 5–7 cards"
  }

  expect tab.texts(css(".forecast")) == ["Next week: {forecast}"]
}

fn check_map(tab: BrowserTab, due: Due) {
  totals = due.totals
  expect afloat_at(tab, "alderford").words().list().size == totals.alderford
  expect afloat_at(tab, "saltmouth").words().list().size == totals.saltmouth
  expect tab.texts(css(".earned")).sum(earned => earned.to_int() else 0) == totals.power
  marks = [
    ".town-alderford.flooded", ".town-saltmouth.flooded", ".town.parched", ".orchard.parched",
  ]
  expect marks.map(mark => tab.count(css(mark)) == 1)
    == [due.floods_alderford(), due.floods_saltmouth(), due.is_thirsty(), due.is_thirsty()]

  alderford = if due.floods_alderford() {
    "Flooded: {totals.alderford} of {due.limits.0}"
  } else if due.is_thirsty() {
    "Thirsty: {totals.alderford} of 2"
  } else {
    "limit {due.limits.0}"
  }

  saltmouth = if due.floods_saltmouth() {
    "Flooded: {totals.saltmouth} of {due.limits.1}"
  } else {
    "limit {due.limits.1}"
  }

  expect tab.texts(css(".town-state")) == [alderford, saltmouth]
}

fn check_score(tab: BrowserTab, past: [Due], first_hearts: Int) {
  left = max(0, first_hearts - past.sum(due => due.harms().size))
  expect hearts(tab) == "{left} of 3 hearts"
  expect tab.count(css(".hearts .lost")) == 3 - left
  harmed = tab.texts(css(".calendar .harmed .week"))
  for week in 0..tab.count(css(".calendar li")) {
    expect harmed.has("{week + 1}") == (past.get(week) is some(due) and not due.harms().is_empty())
  }

  expect power(tab) == "{past.sum(due => due.totals.power)}"
  expect tab.texts(css(".census li")).sum(count => count.cut(' ').1?.to_int() else 0) == 52
}

fn check_year(climate: Climate, year: Int) -> List<Text> {
  tab = open_year(climate, year)
  check_play(tab, Game(climate, year), year)
}

// Returns the harms that were done, and how the year ended. `game` is kept beside the page's own
// only to choose the releases, and to know the weather and what the year began with.
fn check_play(tab: BrowserTab, take game: Game, seed: Int) -> List<Text> {
  var rng = random.new(seed), shipments = List<Shipment>()
  var past = List<Due>(), lines = List<Text>()
  while not game.is_over() {
    (week, plan, is_playing) = (game.week(), choose_plan(game, edit rng), game.status() == :playing)
    shut = List.filled_by(5, ahead => due_in(week + ahead, game, shipments))
    for gate in Gate.all {
      cards = plan.cards_at(gate)
      shipments.push(Shipment { week, gate, cards })
      if not cards.is_empty() { load(tab, gate.label, written(cards)) }
    }

    coming = List.filled_by(5, ahead => due_in(week + ahead, game, shipments))
    hearts = game.first_hearts - past.sum(due => due.harms().size)
    certain = spelled_out(week, coming, 2)
    (had_hope, has_hope) =
      hopes(game, plan) else (spelled_out(week, shut, 1).size < hearts, certain.size < hearts)
    check_gates(tab, plan)
    check_preview(tab, coming)
    expect tab.texts(css(".preview .title")).map(title => title.ends_with("runoff"))
      == List.filled_by(5, ahead => week + ahead >= game.week_count())
    check_warnings(tab, week, coming, had_hope)
    if is_playing {
      check_forecast(tab, game.sky_in(week + 1))
      will_rain = (past + [coming[0]]).sum(due => due.harms().size) < game.first_hearts
      could_overflow = will_rain
        and game.lake().size - plan.gates.size + game.sky_in(week + 1).most > 12 + game.works.dam
      expect tab.count(css(".warnings .safe"))
        == Int(had_hope and not could_overflow and is_calm(coming))
      tab.click(css("#end-week"))
      is_fatal = had_hope and not has_hope
      expect question(tab).contains("The year will be lost.") == is_fatal
      expect question(tab).contains("prevent this: {certain.join(" ")}")
        == (is_fatal and not certain.is_empty())
      expect question(tab).contains("too few pairs and runs")
        == (is_fatal and certain.size < hearts)
      expect question(tab).contains("If the lake holds more than") == could_overflow
      if is_fatal { tab.click("Lose the year") } else if could_overflow { tab.click("Risk it") }
      wait(1s)
    } else {
      expect tab.count(css(".warnings .safe")) == 0
      wait(1400ms)
    }

    due = coming[0]
    past.push(due)
    check_map(tab, due)
    check_score(tab, past, game.first_hearts)
    mark = if is_playing { "" } else { " runoff" }
    lines.push(
      "{week + 1}{mark}|{game.rain_in(week) else -1}|{plan.gates.size}|{due.totals.alderford}|"
        + "{due.totals.saltmouth}|{due.totals.power}|{due.harms().join(", ")}"
    )
    game.end_week(plan)
  }

  expect logbook(tab) == lines
  past.flat_map(due => due.harms()) + tab.texts(css(".verdict h2"))
}

// The years are chosen for what happens in them. If the advice changes, choose them again.
test "the page matches the timetable through a year that's survived" {
  set_time_limit(120s)
  expect check_year(:gentle, 2) == ["Saltmouth flooded", "The dam held"]
}

test "the page matches the timetable through a year with every kind of harm" {
  set_time_limit(120s)
  expect check_year(:monsoon, 4).sorted() == [
    "Alderford flooded",
    "Alderford went thirsty",
    "Saltmouth flooded",
    "The valley has had enough",
  ]
}

test "the page matches the timetable up to an overflow" {
  set_time_limit(120s)
  expect check_year(:monsoon, 6) == ["Over the top"]
}

test "the page matches the timetable through a career's last year, with the largest lake" {
  set_time_limit(120s)
  works = Works { dam: 2, alderford_levee: 2, saltmouth_levee: 1, has_marsh_mill: true }
  expect check_play(
    open_saved(advised_spring(7, 4, works: works)),
    Game(:monsoon, 11, works: works),
    14,
  ) == ["Saltmouth flooded", "Alderford went thirsty", "Five years at the dam"]
}

test "the page matches the timetable through a year with one of each work, and two hearts" {
  set_time_limit(120s)
  works = Works { dam: 1, alderford_levee: 1, saltmouth_levee: 1, has_marsh_mill: true }
  game = Game(:stormy, 159, works: works, first_hearts: 2)
  expect check_play(open_saved(advised_spring(157, 2, works: works)), game, 5)
    == ["Alderford flooded", "Alderford went thirsty", "The valley has had enough"]
}
