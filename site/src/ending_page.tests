// How a single year ends, and the stars that it wins.
import test_tabs { css, open_tab, wait }
import ./player {
  answer, end_week, hearts, lake, load, open_year, play_perfect_year, play_six_weeks, play_week,
  prompt, warnings, week,
}
import ./rules/weather { Climate }

with test_tabs

test "a whole year can be won, and its last water runs off by itself" {
  set_time_limit(120s)
  tab = open_tab("/")
  play_perfect_year(tab)
  expect tab.is_visible("The year is over, and the last water is running off to the sea.")
  expect tab.is_disabled(css("#end-week"))
  expect week(tab) == "11 of 11"
  wait(10s)
  expect tab.is_visible("A perfect year") and tab.count(css(".stars .won")) == 3
  expect tab.is_visible("You made 382 power, with no floods and no thirsty weeks.")
  expect tab.texts(css(".census li")) == ["Deck 22", "Lake 2", "Rivers 0", "Sea 28"]
}

test "a year with a flood can still win the star for power" {
  set_time_limit(120s)
  tab = open_tab("/")
  play_six_weeks(tab)
  play_week(tab, pairs: "2s 2c", runs: "10c Jd Qd Ks")
  play_week(tab, pairs: "3h 3d")
  play_week(tab, pairs: "6s 6d Kc Kd")
  play_week(tab, pairs: "4s 4c")
  play_week(tab)
  wait(10s)
  expect tab.is_visible("The dam held")
  expect tab.is_visible("You made 382 power, with 2 floods and no thirsty weeks.")
  expect tab.attribute(css(".stars"), "aria-label") == "2 of 3 stars"
  expect tab.texts(css(".stars .won")) == ["Survive the year : won", "Make 340 power : won"]
}

test "a thirsty week and too little power each cost a star" {
  set_time_limit(120s)
  tab = open_tab("/")
  play_six_weeks(tab)
  play_week(tab, pairs: "2s 2c")
  play_week(tab, pairs: "3h 3d")
  play_week(tab, pairs: "6s 6d")
  for _ in 0..2 { play_week(tab) }
  wait(10s)
  expect tab.is_visible("The dam held")
  expect tab.is_visible("You made 176 power, with no floods and 1 thirsty week.")
  expect tab.count(css(".stars .won")) == 1 and tab.has_text(css(".stars .won"), "Survive")
}

test "a keeper who sends Alderford nothing in the dry weeks is dismissed" {
  set_time_limit(120s)
  tab = open_tab("/")
  play_six_weeks(tab)
  load(tab, "Suit", "6d Jd Qd Kd")
  expect warnings(tab) == [8, 9].map(week => "Alderford has no water coming for week {week}.")
  for _ in 0..2 { end_week(tab) }
  expect tab.texts(css(".town-state")) == ["Thirsty: 0 of 2", "limit 5"]
  end_week(tab)
  answer(tab, "Lose the year")
  expect prompt(tab) == "Alderford went thirsty! No rain fell."
  end_week(tab)
  expect tab.is_visible("The valley has had enough") and tab.count(css(".stars .won")) == 0
}

test "a flood while the rivers run off can take the last heart, and the year isn't a best" {
  set_time_limit(120s)
  tab = open_tab("/")
  play_six_weeks(tab)
  play_week(tab, pairs: "2s 2c")
  play_week(tab, pairs: "3h 3d")
  for _ in 0..2 { play_week(tab) }
  play_week(tab, pairs: "4s 4c 6s 6d Kc Kd")
  answer(tab, "Lose the year")
  expect hearts(tab) == "1 of 3 hearts"
  wait(10s)
  expect tab.is_visible("The valley has had enough") and tab.count(css(".stars .won")) == 0
  expect tab.has_text(css(".verdict"), "with 1 flood and 2 thirsty weeks.")
  tab.click("Play another year")
  expect tab.is_visible("A new year") and tab.count(css(".best")) == 0
}

test "an overflow ends the year, which can then be tried again" {
  tab = open_tab("/")
  for _ in 0..2 { end_week(tab) }
  tab.click("Risk it")
  wait(1s)
  end_week(tab)
  tab.click("Risk it")
  expect tab.is_visible("The rain in week 4 brought the lake to 16 cards, and it holds only 12.")
  expect tab.count(css(".spilled .floating")) == 4 and tab.is_disabled("Pairs gate")
  expect tab.count(css(".stars .won")) == 0 and tab.count(css(".hearts .lost")) == 0
  tab.click("Try this year again")
  expect lake(tab) == "2 2 3 4 7 8 9"
}

test "in every climate, the rules name each star that the ending judges" {
  for climate in Climate.all {
    tab = open_year(climate, 1)
    tab.click("How to play")
    promised = tab.texts(css(".help .goals li"))
    tab.click("Back to the dam")
    while tab.count(css(".ending")) == 0 {
      end_week(tab)
      if tab.is_visible("Risk it") { tab.click("Risk it") }
      wait(1s)
    }

    expect tab.texts(css(".stars li")) == promised.map(goal => "{goal} : not won")
  }
}
