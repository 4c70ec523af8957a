// The steps that a player takes, for the page tests.
import test_tabs { BrowserTab, css, wait }
import ./rules/notation { hand }

pub fn pick(tab: BrowserTab, cards: Str) {
  for card in hand(cards) { tab.click(card.name()) }
}

pub fn load(tab: BrowserTab, gate: Str, cards: Str) {
  pick(tab, cards)
  tab.click("{gate} gate")
}

pub fn end_week(tab: BrowserTab) {
  tab.click(css("#end-week"))
  wait(1s)
}

// The ranks that are printed on the cards in the lake.
pub fn lake(tab: BrowserTab) -> Text { tab.texts(css(".floating")).join(" ") }

pub fn waiting_at(tab: BrowserTab, gate: Str) -> Text {
  tab.texts(css(".spillway-{gate} .small-face")).join(" ")
}

pub fn afloat_at(tab: BrowserTab, reach: Str) -> Text {
  tab.texts(css("[data-reach={reach}]")).join(" ")
}

pub fn previewed_at(tab: BrowserTab, town: Str) -> Text {
  tab.texts(css(".gauge-{town} b")).join(" ")
}

pub fn warnings(tab: BrowserTab) -> List<Text> { tab.texts(css(".warnings li")) }
