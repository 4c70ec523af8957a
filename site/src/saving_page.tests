import json
import test_tabs { BrowserTab, css, open_blank_tab, open_tab, role, wait }
import ./player {
  afloat_at, end_week, lake, load, play_perfect_year, play_week, switch_to_year, warnings, week,
}
import ./rules/moves { Release }
import ./rules/notation { hand }
import ./rules/record { Record }

with test_tabs

test "a reload keeps the lake and the rivers" {
  tab = open_tab("/")
  play_week(tab, runs: "7s 8h 9d")
  tab.reload()
  expect lake(tab) == "2 2 2 3 4 5 10 J" and afloat_at(tab, "high_mill") == "7 8 9"
}

test "a year that's reloaded during the runoff still ends, and is remembered as the best" {
  set_time_limit(120s)
  tab = open_tab("/")
  play_perfect_year(tab)
  tab.reload()
  wait(10s)
  tab.click("Try this year again")
  tab.click("New year")
  expect tab.texts(css(".best")) == ["Best: 3 stars, 382 power"]
}

test "a week that's played in one tab empties the gates in another" {
  (first, second) = (open_tab("/"), open_tab("/"))
  load(second, "Runs", "7s 8h 9d")
  play_week(first, suit: "4h 8h")
  expect lake(second) == lake(first) and second.is_visible("Wait a week")
}

test "a yes to the risk in one week isn't applied to the next" {
  (first, second) = (open_tab("/"), open_tab("/"))
  for _ in 0..2 { end_week(first) }
  play_week(second, pairs: "2c 2d")
  first.click("Risk it")
  expect week(first) == "3 of 11"
}

test "a yes to the risk plays the release that was asked about, though the gates were emptied" {
  (first, second) = (open_tab("/"), open_tab("/"))
  end_week(first)
  play_week(first, pairs: "2c 2d")
  play_week(first, suit: "10h Jh")
  expect first.has_text(css("dialog"), "You're keeping 8 cards")

  // The other tab tries the year again, and comes back to the same week by the same moves.
  switch_to_year(second, :gentle, 7)
  end_week(second)
  play_week(second, pairs: "2c 2d")
  first.click("Risk it")
  expect afloat_at(first, "marsh") == "10 J" and first.texts(css(".level")) == ["Holding 12 of 12"]
}

test "a tab that missed the start of another year doesn't play a week of it unseen" {
  tab = open_tab("/")
  tab.store(:local, "reservoir", `{"climate":"monsoon","year":42}`, is_heard: false)
  expect tab.has_text(css(".year"), "Gentle year 7")
  end_week(tab)
  expect tab.has_text(css(".year"), "Monsoon year 42")
  expect week(tab) == "1 of 16"
}

test "a tab that missed a second try at its year doesn't release into rivers that it hasn't seen" {
  tab = open_tab("/")
  play_week(tab, suit: "4h 8h")
  load(tab, "Pairs", "2c 2d")
  expect warnings(tab) == ["No overflow next week, and no flood in sight."]

  // In the second try a run went down first, and this pair would meet it at Alderford.
  run = hand("7s 8h 9d").map(card => Release { card: card.id, gate: :runs })
  retried = Record { climate: :gentle, year: 7, moves: [run] }
  tab.store(:local, "reservoir", json.encode(retried), is_heard: false)
  end_week(tab)
  expect week(tab) == "2 of 11"
  expect afloat_at(tab, "high_mill") == "7 8 9" and tab.is_visible("Wait a week")
}

const unseen_year = `{"climate":"monsoon","year":42,"moves":[[]],"bests":[]}`

fn overflow(tab: BrowserTab) {
  end_week(tab)
  for _ in 0..2 {
    end_week(tab)
    tab.click("Risk it")
    wait(1s)
  }
}

test "trying a year again doesn't erase a game that was begun in another tab unheard" {
  tab = open_tab("/")
  overflow(tab)
  tab.store(:local, "reservoir", unseen_year, is_heard: false)
  tab.click("Try this year again")
  expect tab.has_text(css(".year"), "Monsoon year 42")
  expect week(tab) == "2 of 16"
}

test "a new year warns of a game that was begun in another tab unheard, and can then replace it" {
  tab = open_tab("/?climate=stormy&year=3")
  tab.store(:local, "reservoir", unseen_year, is_heard: false)
  expect not tab.is_visible("This gives up the year that you're playing.")
  tab.click("Begin")
  expect tab.has_text(css(".year"), "Monsoon year 42")
  expect tab.is_visible("This gives up the year that you're playing.")
  tab.click("Begin")
  expect tab.has_text(css(".year"), "Stormy year 3") and tab.count(css("dialog[open]")) == 0
}

test "a save that can't be read gives way to the first year" {
  tab = open_tab("/")
  tab.store(:local, "reservoir", `{"climate":"gentle","year":-4}`)
  tab.reload()
  expect lake(tab) == "2 2 3 4 7 8 9"
}

const lost_save = "Your saved game and your bests couldn't be read, so a new game has begun."

fn open_with_spoiled_save() -> BrowserTab {
  tab = open_blank_tab()
  tab.store(:local, "reservoir", "oops")
  tab.visit("/")
  expect tab.is_visible(lost_save)
  tab
}

test "the notice of a save that can't be read stays until a week ends, and the text is kept" {
  tab = open_with_spoiled_save()
  expect tab.has_text(css(".year"), "Gentle year 7")
  expect week(tab) == "1 of 11"
  wait(1m)
  tab.click("Suggest")
  tab.click("New year")
  tab.click("Cancel")
  expect tab.has_text(role(:alert), lost_save)

  end_week(tab)
  expect not tab.is_visible(lost_save)
  tab.reload()
  expect not tab.is_visible(lost_save) and tab.stored(:local, "reservoir.unread") == "oops"
}

test "a first visit has no notice" {
  tab = open_tab("/")
  expect not tab.is_visible(lost_save)
}

test "dismissing the notice saves nothing, and leaves the keys working" {
  tab = open_with_spoiled_save()
  tab.click("Dismiss")
  expect not tab.is_visible(lost_save) and tab.stored(:local, "reservoir") == "oops"
  tab.press("h")
  expect tab.is_visible("Release 3 cards")
}

test "beginning a year ends the notice, and the text is kept" {
  tab = open_with_spoiled_save()
  tab.click("New year")
  tab.type("Year", "42")
  tab.click("Begin")
  expect not tab.is_visible(lost_save)
  tab.reload()
  expect not tab.is_visible(lost_save) and tab.stored(:local, "reservoir.unread") == "oops"
}

test "beginning the year that's already showing ends the notice too, with nothing to save" {
  tab = open_with_spoiled_save()
  tab.click("New year")
  tab.type("Year", "7")
  tab.click("Begin")
  expect not tab.is_visible(lost_save) and tab.stored(:local, "reservoir") == "oops"
}

test "the notice goes when a week ends, though there's no room to save it" {
  tab = open_with_spoiled_save()
  tab.set_storage_full(true)
  end_week(tab)
  expect not tab.is_visible(lost_save) and tab.stored(:local, "reservoir") == "oops"
}

test "a tab that still has its game doesn't say that a new one has begun" {
  tab = open_tab("/")
  play_week(tab, runs: "7s 8h 9d")
  tab.store(:local, "reservoir", "oops")
  expect afloat_at(tab, "high_mill") == "7 8 9" and not tab.is_visible(lost_save)
}

test "the game goes on when there's no room to save it" {
  tab = open_tab("/")
  tab.set_storage_full(true)
  play_week(tab, runs: "7s 8h 9d")
  play_week(tab)
  expect afloat_at(tab, "low_mill") == "7 8 9"
}

test "a year can be given up when the page has got ahead of a save that there's no room to update" {
  tab = open_tab("/")
  play_week(tab, runs: "7s 8h 9d")
  tab.set_storage_full(true)
  play_week(tab)
  tab.click("New year")
  tab.type("Year", "42")
  tab.click("Begin")
  expect tab.has_text(css(".year"), "Gentle year 42")
}
