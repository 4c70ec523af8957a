// Saltmouth can flood while Alderford stays dry, so all that shows a flood is read back for it too.
import test_tabs { BrowserTab, css, open_tab }
import ./player {
  afloat_at, end_week, hearts, load, logbook, play_week, previewed_at, prompt, warnings,
}

with test_tabs

// A run of three is due at Saltmouth in week 5, and so is a suit that's released now, in week 3.
fn open_with_suit(cards: Str) -> BrowserTab {
  tab = open_tab("/")
  play_week(tab, runs: "7s 8h 9d")
  play_week(tab)
  load(tab, "Suit", cards)
  tab
}

// Ends weeks 3 to 5, with enough released to keep the lake from overflowing.
fn let_them_meet(tab: BrowserTab) {
  end_week(tab)
  play_week(tab, pairs: "2c 2d", suit: "3d 7d")
  play_week(tab, suit: "Ah Qh")
}

test "the preview marks a flood at Saltmouth from the sixth card on" {
  tab = open_with_suit("10h Jh")
  expect previewed_at(tab, "saltmouth") == "0 0 5 0 0"
  expect tab.count(css(".flood")) == 0 and tab.count(css("rect.excess")) == 0
  expect warnings(tab) == ["No overflow next week, and no flood in sight."]

  for (card, arriving) in [("2h", 6), ("4h", 7)] {
    load(tab, "Suit", card)
    expect previewed_at(tab, "saltmouth") == "0 0 {arriving} 0 0"
    expect tab.count(css(".flood")) == 1 and tab.count(css(".ahead-2 .gauge-saltmouth.flood")) == 1
    expect warnings(tab) == ["Saltmouth floods in week 5."]
    expect tab.attribute(css(".ahead-2"), "aria-label")
      == "Week 5: 0 at Alderford; {arriving} at Saltmouth, a flood; 0 power"

    boxes = ["traveling", "planned", "excess"].map(
      kind => tab.count(css(".ahead-2 .gauge-saltmouth rect.{kind}"))
    )
    expect boxes == [3, arriving - 3, arriving - 5]

    tab.hover(css(".ahead-2"))
    expect tab.texts(css(".flooded .town-name")) == ["Saltmouth"]
    expect tab.texts(css(".town-state")) == ["limit 4", "Flooded: {arriving} of 5"]
  }
}

test "five cards at Saltmouth are no flood" {
  tab = open_with_suit("10h Jh")
  let_them_meet(tab)
  expect afloat_at(tab, "saltmouth") == "7 8 9 10 J"
  expect tab.count(css(".flooded")) == 0 and tab.texts(css(".town-state")) == ["limit 4", "limit 5"]
  expect hearts(tab) == "3 of 3 hearts"
  expect logbook(tab)[4] == "5|3|2|2|5|0|"
}

test "seven cards at Saltmouth flood it, cost a heart and go in the logbook" {
  tab = open_with_suit("2h 4h 10h Jh")
  let_them_meet(tab)
  expect afloat_at(tab, "saltmouth") == "2 4 7 8 9 10 J"
  expect (tab.attribute(css(".map"), "aria-label") else "").ends_with(
    "At Saltmouth: 2 of hearts, 4 of hearts, 7 of spades, 8 of hearts, 9 of diamonds, "
      + "10 of hearts, jack of hearts."
  )
  expect tab.texts(css(".flooded .town-name")) == ["Saltmouth"]
  expect tab.texts(css(".town-state")) == ["limit 4", "Flooded: 7 of 5"]
  expect prompt(tab) == "Saltmouth flooded! Rain dealt 2 cards."
  expect hearts(tab) == "2 of 3 hearts"
  expect tab.texts(css(".harmed .week")) == ["5"]
  expect logbook(tab)[4] == "5|3|2|2|7|0|Saltmouth flooded"
}
