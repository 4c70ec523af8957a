// What the page tests share: ways to open a game, to play it, and to read what the page shows.
import json
import test_tabs { BrowserTab, css, open_blank_tab, open_tab, wait }
import ./rules/notation { hand }
import ./rules/record { Record, advised_career }
import ./rules/weather { Climate }

pub const amends = "Make amends for 200"

// Opening a game.

fn link_to(climate: Climate, year: Int) -> Text { "/?climate={climate.name}&year={year}" }

pub fn open_year(climate: Climate, year: Int) -> BrowserTab {
  tab = open_tab(link_to(climate, year))
  tab.click("Begin")
  tab
}

pub fn switch_to_year(tab: BrowserTab, climate: Climate, year: Int) {
  tab.visit(link_to(climate, year))
  tab.click("Begin")
}

pub fn open_career(number: Int) -> BrowserTab {
  tab = open_tab("/?career={number}")
  tab.click("Begin")
  tab
}

pub fn open_saved(record: Record) -> BrowserTab {
  tab = open_blank_tab()
  tab.store(:local, "reservoir", json.encode(record))
  tab.visit("/")
  tab
}

// Career 7, after a perfect first year that has left 382 in the purse.
pub fn open_good_winter() -> BrowserTab { open_saved(advised_career(7, 1)) }

// Plays stormy year 3 up to week 3, with two floods on the way, and loads the pairs that would add
// two more.
pub fn open_before_fatal_pairs() -> BrowserTab {
  tab = open_year(:stormy, 3)
  play_week(tab)
  play_week(tab, pairs: "7h 7c 8c 8d Qh Qd")
  load(tab, "Pairs", "As Ac 3s 3d Jc Jd")
  tab
}

// Playing it.

pub fn pick(tab: BrowserTab, cards: Str) {
  for card in hand(cards) { tab.click(card.name()) }
}

pub fn load(tab: BrowserTab, gate: Str, cards: Str) {
  pick(tab, cards)
  tab.click("{gate} gate")
}

pub fn end_week(tab: BrowserTab) {
  tab.click(css("#end-week"))
  wait(1s)
}

pub fn answer(tab: BrowserTab, button: Str) {
  tab.click(button)
  wait(1s)
}

pub fn play_week(tab: BrowserTab, pairs: Str = "", runs: Str = "", suit: Str = "") {
  for (gate, cards) in [("Pairs", pairs), ("Runs", runs), ("Suit", suit)] {
    if not cards.is_empty() { load(tab, gate, cards) }
  }

  end_week(tab)
}

pub fn choose_works(tab: BrowserTab, offers: [Str]) {
  for offer in offers { tab.click(offer) }
}

// Chooses some works, and begins the next year.
pub fn build(tab: BrowserTab, offers: [Str]) {
  choose_works(tab, offers)
  tab.click(css(".winter .primary"))
}

pub fn follow_suggestions(tab: BrowserTab) {
  while tab.count(css("#end-week:enabled")) > 0 {
    tab.click("Suggest")
    end_week(tab)
    if tab.is_visible("Risk it") { answer(tab, "Risk it") }
  }

  wait(10s)
}

// Plays the first year up to its last wet week, which makes 48 + 28 + 60 = 136 power.
pub fn play_six_weeks(tab: BrowserTab) {
  play_week(tab, runs: "7s 8h 9d")
  play_week(tab, runs: "2h 3c 4h 5s")
  play_week(tab)
  play_week(tab, runs: "9s 10h Jh")
  play_week(tab, suit: "2d 7d")
  play_week(tab, suit: "Ah Qh")
}

// The run earns 46 in the wet season and 92 in the dry, and the pairs earn 4, 76 and 28.
pub fn play_perfect_year(tab: BrowserTab) {
  play_six_weeks(tab)
  play_week(tab, pairs: "2s 2c", runs: "10c Jd Qd Ks")
  play_week(tab)
  play_week(tab, pairs: "6s 6d Kc Kd")
  play_week(tab, pairs: "3h 3d 4s 4c")
  play_week(tab)
}

// In stormy year 8, these three weeks flood Alderford in week 4, and Saltmouth in week 6.
pub fn flood_both_towns(tab: BrowserTab) {
  play_week(tab, suit: "2c 4c")
  play_week(tab)
  play_week(tab, pairs: "6h 6d 9s 9h 9c 9d")
}

// Reading the page.

// The scoreboard's week, such as "2 of 11".
pub fn week(tab: BrowserTab) -> Text { tab.texts(css(".scoreboard .week")).join(" ") }

pub fn hearts(tab: BrowserTab) -> Text { tab.name_of(css(".hearts")) }

pub fn power(tab: BrowserTab) -> Text { tab.texts(css(".scoreboard .power b")).join(" ") }

// The career's number, its year and its purse, or "" in a single year.
pub fn standing(tab: BrowserTab) -> Text { tab.texts(css(".career-bar p")).join(" · ") }

// Winter's purse, and what would be left.
pub fn accounts(tab: BrowserTab) -> List<Text> { tab.texts(css(".accounts dd")) }

// The ranks that are printed on the cards in the lake.
pub fn lake(tab: BrowserTab) -> Text { tab.texts(css(".floating")).join(" ") }

pub fn waiting_at(tab: BrowserTab, gate: Str) -> Text {
  tab.texts(css(".spillway-{gate} .small-face")).join(" ")
}

// What a screen reader says of a gate, which is its name and then its description.
pub fn heard_at(tab: BrowserTab, gate: Str) -> List<Text> {
  button = css("#gate-{gate}")
  ids = tab.attribute(button, "aria-describedby") else ""
  [tab.name_of(button)] + ids.words().list().flat_map(id => tab.texts(css("#{id}")))
}

pub fn afloat_at(tab: BrowserTab, reach: Str) -> Text {
  tab.texts(css("[data-reach={reach}]")).join(" ")
}

pub fn previewed_at(tab: BrowserTab, town: Str) -> Text {
  tab.texts(css(".gauge-{town} b")).join(" ")
}

pub fn prompt(tab: BrowserTab) -> Text { tab.texts(css(".prompt")).join(" ") }

pub fn warnings(tab: BrowserTab) -> List<Text> { tab.texts(css(".warnings li")) }

// The title and the words of the question that the page is asking, or "" if there's none.
pub fn question(tab: BrowserTab) -> Text { tab.texts(css("dialog[open] :is(h2, p)")).join(" ") }

// Opens the logbook, and returns its lines with a bar between the cells.
pub fn logbook(tab: BrowserTab) -> List<Text> {
  tab.click("Logbook")
  lines = tab.texts(css(".logbook tbody td")).chunks(7).map(cells => cells.join("|"))
  tab.click("Close")
  lines
}
