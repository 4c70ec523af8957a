// The dialog that begins another game.
import test_tabs { css, open_tab }
import ./player { load, open_career, pick, play_week, week }

with test_tabs

test "a new year clears the gates and the picked cards, and cancelling keeps them" {
  tab = open_tab("/")
  load(tab, "Runs", "7s 8h 9d")
  pick(tab, "2c")
  tab.click("New year")
  tab.click("Cancel")
  expect tab.is_visible("Release 3 cards")

  tab.click("New year")
  tab.click("Monsoon")
  tab.type("Year", "0")
  expect tab.is_disabled("Begin")
  tab.type("Year", "42")
  tab.click("Begin")
  expect tab.has_text(css(".year"), "Monsoon year 42") and tab.is_visible("Wait a week")
  expect week(tab) == "1 of 16"
  expect tab.texts(css(".scoreboard .power")) == ["0 · goal 550"]
  expect tab.count(css(".floating[aria-pressed=true]")) == 0
}

test "choosing a new year warns only when there's a game to give up" {
  tab = open_tab("/")
  tab.click("New year")
  expect not tab.is_visible("This gives up the year that you're playing.")
  tab.click("Cancel")
  play_week(tab)
  tab.click("New year")
  expect tab.is_visible("This gives up the year that you're playing.")
}

test "the dialog opens on the kind of game that's being played, and a typed number outlasts a choice" {
  tab = open_career(7)
  tab.click("New year")
  expect tab.is_checked("Career")
  tab.type("Career number", "42")
  tab.click("Stormy")
  expect tab.value("Year") == "42" and not tab.is_checked("Career")
  tab.click("Begin")
  expect tab.has_text(css(".year"), "Stormy year 42")
  tab.click("New year")
  expect tab.is_checked("Stormy")
}
