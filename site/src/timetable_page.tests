// Plays whole years on the page, blunders and all, and reads each week back against the timetable.
import random
import test_tabs { BrowserTab, css, wait }
import ./player {
  afloat_at, heard_at, hearts, load, logbook, open_saved, open_year, power, previewed_at, question,
  warnings,
}
import ./rules/cards { cards_where }
import ./rules/game { Game }
import ./rules/gates { Gate, Plan }
import ./rules/notation { written }
import ./rules/record { advised_spring }
import ./rules/timetable { Fate, Row, Timetable }
import ./rules/variety { choose_plan }
import ./rules/weather { Climate, Sky }
import ./rules/works { Works }

with test_tabs

// A week that's about to be played, and what the timetable expects of it.
data Turn { game: Game, plan: Plan, hearts: Int, coming: List<Row>, fate: Fate }

fn Turn.new(game: Game, plan: Plan, timetable: Timetable) -> Turn {
  Turn {
    game,
    plan,
    hearts: timetable.hearts_before(game.week()),
    coming: timetable.with_release(game.week(), plan).rows_from(game.week()),
    fate: timetable.fate_of(game, plan),
  }
}

fn Turn.is_runoff(self) -> Bool { @game.status() == :running_off }

fn Turn.next_sky(self) -> Sky { @game.sky_in(@game.week() + 1) }

// No rain falls after a week that takes the last heart.
fn Turn.could_overflow(self) -> Bool {
  kept = @game.lake().size - @plan.gates.size
  harms_in(@coming[0]).size < @hearts and kept + @next_sky().most > 12 + @game.works.dam
}

// Spells out every flood, and the thirst in the first few weeks.
fn Turn.spelled_out(self, thirsty_weeks: Int) -> List<Text> {
  var expected = List<Text>()
  for ahead, row in @coming {
    number = @game.week() + ahead + 1
    if row.floods_alderford() { expected.push("Alderford floods in week {number}.") }
    if row.is_thirsty() and ahead < thirsty_weeks {
      expected.push("Alderford has no water coming for week {number}.")
    }

    if row.floods_saltmouth() { expected.push("Saltmouth floods in week {number}.") }
  }

  expected
}

fn harms_in(row: Row) -> List<Text> {
  var harms = List<Text>()
  if row.floods_alderford() { harms.push("Alderford flooded") }
  if row.floods_saltmouth() { harms.push("Saltmouth flooded") }
  if row.is_thirsty() { harms.push("Alderford went thirsty") }
  harms
}

fn check_preview(tab: BrowserTab, turn: Turn) {
  coming = turn.coming
  expect tab.texts(css(".preview .title")).map(title => title.ends_with("runoff"))
    == List.filled_by(5, ahead => turn.game.week() + ahead >= turn.game.week_count())
  expect previewed_at(tab, "alderford") == coming.map(row => "{row.alderford}").join(" ")
  expect previewed_at(tab, "saltmouth") == coming.map(row => "{row.saltmouth}").join(" ")
  expect tab.texts(css(".preview .power")) == coming.map(row => "+{row.power}")
  for ahead, row in coming {
    marks = ["alderford.flood", "saltmouth.flood", "alderford.thirst", "saltmouth.thirst"]
    expect marks.map(mark => tab.count(css(".ahead-{ahead} .gauge-{mark}")) == 1)
      == [row.floods_alderford(), row.floods_saltmouth(), row.is_thirsty(), false]
  }
}

// A lost year comes first. Every flood is spelled out, and so is any thirst that this week's
// release could reach. A week of play with nothing to warn of says so.
fn check_warnings(tab: BrowserTab, turn: Turn) {
  (lines, harms, is_lost) = (warnings(tab), turn.spelled_out(3), turn.fate == :already_lost)
  expect (lines.first() == "This year can't be saved.") == is_lost
  expect lines[Int(is_lost)..].filter(line => not line.contains("overflow")) == harms

  is_safe = harms.is_empty() and not is_lost and not turn.could_overflow()
  expect tab.count(css(".warnings .safe")) == Int(is_safe and not turn.is_runoff())
}

// A screen reader hears each waiting card at its own gate, and no other card there.
fn check_gates(tab: BrowserTab, plan: Plan) {
  for gate in Gate.all {
    heard = heard_at(tab, gate.name).join(" ")
    expect cards_where(card => heard.contains(card.name())) == plan.cards_at(gate)
  }
}

fn check_forecast(tab: BrowserTab, sky: Sky) {
  forecast = match sky {
    :sun => "No rain"
    :drizzle => "Drizzle, 1–2 cards"
    :showers => "Showers, 2–4 cards"
    :downpour => "Downpour, 4–5 cards"
    :storm => "Storm, 5–7 cards"
  }

  expect tab.texts(css(".forecast")) == ["Next week: {forecast}"]
}

fn check_map(tab: BrowserTab, row: Row) {
  expect afloat_at(tab, "alderford").words().list().size == row.alderford
  expect afloat_at(tab, "saltmouth").words().list().size == row.saltmouth
  expect tab.texts(css(".earned")).sum(earned => earned.to_int() else 0) == row.power
  marks = [
    ".town-alderford.flooded", ".town-saltmouth.flooded", ".town.parched", ".orchard.parched",
  ]
  expect marks.map(mark => tab.count(css(mark)) == 1)
    == [row.floods_alderford(), row.floods_saltmouth(), row.is_thirsty(), row.is_thirsty()]

  alderford = if row.floods_alderford() {
    "Flooded: {row.alderford} of {row.alderford_limit()}"
  } else if row.is_thirsty() {
    "Thirsty: {row.alderford} of 2"
  } else {
    "limit {row.alderford_limit()}"
  }

  saltmouth = if row.floods_saltmouth() {
    "Flooded: {row.saltmouth} of {row.saltmouth_limit()}"
  } else {
    "limit {row.saltmouth_limit()}"
  }

  expect tab.texts(css(".town-state")) == [alderford, saltmouth]
}

// `week` is the one that's about to be played.
fn check_score(tab: BrowserTab, timetable: Timetable, week: Int) {
  (past, left) = (timetable.rows_before(week), timetable.hearts_before(week))
  expect hearts(tab) == "{left} of 3 hearts" and tab.count(css(".hearts .lost")) == 3 - left
  harmed = tab.texts(css(".calendar .harmed .week"))
  for index in 0..tab.count(css(".calendar li")) {
    expect harmed.has("{index + 1}")
      == (past.get(index) is some(row) and not harms_in(row).is_empty())
  }

  expect power(tab) == "{timetable.power_before(week)}"
  expect tab.texts(css(".census li")).sum(count => count.cut(' ').1?.to_int() else 0) == 52
}

fn logbook_line(turn: Turn) -> Text {
  (week, row) = (turn.game.week(), turn.coming[0])
  mark = if turn.is_runoff() { " runoff" } else { "" }
  "{week + 1}{mark}|{turn.game.rain_in(week) else -1}|{turn.plan.gates.size}|{row.alderford}|"
    + "{row.saltmouth}|{row.power}|{harms_in(row).join(", ")}"
}

fn check_question(tab: BrowserTab, turn: Turn) {
  (asked, certain, is_fatal) = (question(tab), turn.spelled_out(2), turn.fate == :thrown_away)
  expect asked.contains("The year will be lost.") == is_fatal
  expect asked.contains("prevent this: {certain.join(" ")}")
    == (is_fatal and not certain.is_empty())
  expect asked.contains("too few pairs and runs") == (is_fatal and certain.size < turn.hearts)
  expect asked.contains("If the lake holds more than") == turn.could_overflow()
}

// Loads the gates and ends the week, checking all that the page says beforehand.
fn play_turn(tab: BrowserTab, turn: Turn) {
  for gate in Gate.all {
    cards = turn.plan.cards_at(gate)
    if not cards.is_empty() { load(tab, gate.label, written(cards)) }
  }

  check_gates(tab, turn.plan)
  check_preview(tab, turn)
  check_warnings(tab, turn)

  // A week of the runoff ends by itself.
  if turn.is_runoff() {
    wait(1400ms)
    return
  }

  check_forecast(tab, turn.next_sky())
  tab.click(css("#end-week"))
  check_question(tab, turn)
  if turn.fate == :thrown_away {
    tab.click("Lose the year")
  } else if turn.could_overflow() {
    tab.click("Risk it")
  }

  wait(1s)
}

// Returns the harms that were done, and how the year ended. `game` is kept beside the page's own
// only to choose and judge the releases, and to know the weather and what the year began with.
fn check_play(tab: BrowserTab, take game: Game, seed: Int) -> List<Text> {
  var timetable = Timetable {
    dry_weeks: game.weeks_of(:dry),
    works: game.works,
    hearts_given: game.first_hearts,
  }

  var rng = random.new(seed), lines = List<Text>()
  while not game.is_over() {
    turn = Turn(game, choose_plan(game, edit rng), timetable)
    play_turn(tab, turn)
    lines.push(logbook_line(turn))
    timetable = timetable.with_release(game.week(), turn.plan)
    game.end_week(turn.plan)
    check_map(tab, turn.coming[0])
    check_score(tab, timetable, game.week())
  }

  expect logbook(tab) == lines
  timetable.rows_before(game.week()).flat_map(harms_in) + tab.texts(css(".verdict h2"))
}

fn check_year(climate: Climate, year: Int) -> List<Text> {
  check_play(open_year(climate, year), Game(climate, year), year)
}

// The years are chosen for what happens in them. If the advice changes, choose them again.
test "the page matches the timetable through a year that's survived" {
  set_time_limit(120s)
  expect check_year(:gentle, 2) == ["Saltmouth flooded", "The dam held"]
}

test "the page matches the timetable through a year with every kind of harm" {
  set_time_limit(120s)
  expect check_year(:monsoon, 4).sorted() == [
    "Alderford flooded",
    "Alderford went thirsty",
    "Saltmouth flooded",
    "The valley has had enough",
  ]
}

test "the page matches the timetable up to an overflow" {
  set_time_limit(120s)
  expect check_year(:monsoon, 6) == ["Over the top"]
}

test "the page matches the timetable through a career's last year, with the largest lake" {
  set_time_limit(120s)
  works = Works { dam: 2, alderford_levee: 2, saltmouth_levee: 1, has_marsh_mill: true }
  expect check_play(
    open_saved(advised_spring(7, 4, works: works)),
    Game(:monsoon, 11, works: works),
    14,
  ) == ["Saltmouth flooded", "Alderford went thirsty", "Five years at the dam"]
}

test "the page matches the timetable through a year with one of each work, and two hearts" {
  set_time_limit(120s)
  works = Works { dam: 1, alderford_levee: 1, saltmouth_levee: 1, has_marsh_mill: true }
  game = Game(:stormy, 159, works: works, first_hearts: 2)
  expect check_play(open_saved(advised_spring(157, 2, works: works)), game, 5)
    == ["Alderford flooded", "Alderford went thirsty", "The valley has had enough"]
}
