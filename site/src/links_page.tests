// Copying a challenge, and following its link.
import test_tabs { css, open_tab, wait }
import ./player {
  end_week, follow_suggestions, open_year, play_perfect_year, play_week, standing, week,
}

with test_tabs

test "a challenge's link offers the same year, and doesn't replace a game unasked" {
  set_time_limit(120s)
  tab = open_tab("/")
  play_perfect_year(tab)
  wait(10s)
  tab.click("Challenge a friend")
  message = tab.copied() else panic("nothing was copied")
  expect message.starts_with("I got 3 stars and 382 power")
  expect message.contains(": http") and message.ends_with("/?climate=gentle&year=7")

  tab.visit("/?climate=monsoon&year=42")
  expect tab.value("Year") == "42" and tab.is_checked("Monsoon")
  expect tab.has_text(css(".year"), "Gentle year 7")
  tab.click("Begin")
  tab.reload()
  expect tab.has_text(css(".year"), "Monsoon year 42") and tab.count(css("dialog[open]")) == 0
}

test "the page says that a challenge was copied, and the challenge names the game" {
  set_time_limit(120s)
  tab = open_tab("/")
  follow_suggestions(tab)
  tab.click("Challenge a friend")
  expect tab.is_visible("Copied your score and a link to this year.")
  message = tab.copied() else panic("nothing was copied")
  expect message.starts_with(
    "I got 3 stars and 382 power in A Hand Like a Reservoir. Try the same year:"
  )
}

test "a challenge names the climate and the year that were played" {
  tab = open_year(:monsoon, 42)
  end_week(tab)
  end_week(tab)
  tab.click("Risk it")
  tab.click("Challenge a friend")
  message = tab.copied() else panic("nothing was copied")
  expect message.starts_with("I got 0 stars and 0 power")
  expect message.ends_with("/?climate=monsoon&year=42")
}

test "a link that names no real year is ignored" {
  tab = open_tab("/?climate=monsoon&year=0")
  expect tab.has_text(css(".year"), "Gentle year 7") and tab.count(css("dialog[open]")) == 0
}

test "turning a challenge down takes it off the address, and keeps the game" {
  tab = open_tab("/")
  play_week(tab, runs: "7s 8h 9d")
  tab.visit("/?career=7")
  expect tab.texts(css("dialog[open] h2")) == ["You've been challenged"]
  expect tab.address() == "/?career=7"
  tab.click("Cancel")
  expect tab.address() == "/"
  tab.reload()
  expect tab.has_text(css(".year"), "Gentle year 7") and week(tab) == "2 of 11"
  expect standing(tab) == "" and tab.count(css("dialog[open]")) == 0
}
