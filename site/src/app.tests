// The first year opens with 2♣ 2♦ 3♣ 4♥ 7♠ 8♥ 9♦, and its second week brings 2♥ 5♠ 10♥ J♥.
import test_tabs { css, open_tab, wait }
import ./player {
  end_week, heard_at, lake, load, open_saved, pick, play_six_weeks, play_week, prompt,
  switch_to_year, waiting_at, week,
}
import ./rules/record { advised_until }

with test_tabs

test "cards go from the lake to a gate, and the rain deals more" {
  tab = open_tab("/")
  expect lake(tab) == "2 2 3 4 7 8 9"
  load(tab, "Runs", "9d 7s 8h")
  expect lake(tab) == "2 2 3 4" and waiting_at(tab, "runs") == "7 8 9"
  expect tab.texts(css(".level")) == ["Keeping 4 of 12"]
  tab.click("Release 3 cards")
  expect lake(tab) == "2 2 2 3 4 5 10 J" and waiting_at(tab, "runs") == ""
}

test "only the gates that fit light up, and the others say what they take" {
  tab = open_tab("/")
  tab.click("Pairs gate")
  expect tab.is_visible("First pick some cards in the lake.")
  pick(tab, "2c 2d")
  expect tab.texts(css(".fits strong")) == ["Pairs"]
  tab.click("Runs gate")
  expect tab.is_visible("The Runs gate takes 3+ in a row.")
  pick(tab, "2d 3c")
  expect tab.texts(css(".fits strong")) == ["Suit"]
}

test "cards can be swapped at a gate, or taken back" {
  tab = open_tab("/")
  load(tab, "Runs", "7s 8h 9d")
  load(tab, "Runs", "2c 3c 4h")
  expect lake(tab) == "2 7 8 9" and waiting_at(tab, "runs") == "2 3 4"
  tab.click("Take back from Runs")
  expect lake(tab) == "2 2 3 4 7 8 9" and tab.is_visible("Wait a week")
}

test "picked cards replace those at the Suit gate, and a screen reader hears the change" {
  tab = open_tab("/")
  load(tab, "Suit", "4h 8h")
  load(tab, "Suit", "2d 9d")
  expect lake(tab) == "2 3 4 7 8" and waiting_at(tab, "suit") == "2 9"
  expect heard_at(tab, "suit")
    == ["Suit gate", "2+ of one suit", "Waiting: 2 of diamonds, 9 of diamonds"]
  tab.click("Take back from Suit")
  expect heard_at(tab, "suit").join(" ").trim() == "Suit gate 2+ of one suit"
}

test "a gate takes eight cards at once" {
  set_time_limit(120s)
  tab = open_tab("/")
  play_six_weeks(tab)
  play_week(tab, suit: "Jd Qd")
  pick(tab, "2s 2c 3h 3d 6s 6d Ks Kc")
  expect tab.texts(css(".fits strong")) == ["Pairs"]
  tab.click("Pairs gate")
  expect waiting_at(tab, "pairs") == "2 2 3 3 6 6 K K"
  expect tab.count(css(".floating")) == 4 and tab.texts(css(".level")) == ["Keeping 4 of 12"]
}

test "a screen reader hears the cards that are waiting at a gate" {
  tab = open_tab("/")
  load(tab, "Runs", "7s 8h 9d")
  expect heard_at(tab, "runs")
    == ["Runs gate", "3+ in a row", "Waiting: 7 of spades, 8 of hearts, 9 of diamonds"]
}

test "the week doesn't end while cards are picked but not in a gate" {
  tab = open_tab("/")
  pick(tab, "2c 2d")
  end_week(tab)
  expect tab.is_visible("Put the picked cards in a gate, or unpick them.")
  expect lake(tab) == "2 2 3 4 7 8 9"
}

test "a double click ends only one week" {
  tab = open_tab("/")
  load(tab, "Runs", "7s 8h 9d")
  tab.double_click(css("#end-week"))
  wait(2s)
  expect lake(tab) == "2 2 2 3 4 5 10 J"
}

test "the lake can be sorted by suit" {
  tab = open_tab("/")
  tab.click("Sort by suit")
  expect lake(tab) == "7 4 8 2 3 2 9"
  tab.click("Sort by rank")
  expect lake(tab) == "2 2 3 4 7 8 9"
}

test "a suggestion loads the gates in place of the player's plan, and doesn't end the week" {
  tab = open_tab("/")
  load(tab, "Pairs", "2c 2d")
  pick(tab, "7s")
  tab.click("Suggest")
  expect waiting_at(tab, "runs") == "7 8 9" and lake(tab) == "2 2 3 4"
  expect tab.is_visible("The old keeper would release these. You may do better.")
  end_week(tab)
  expect lake(tab) == "2 2 2 3 4 5 10 J"
}

test "a suggestion to wait loads no gate, and says so" {
  tab = open_saved(advised_until(Record { climate: :gentle, year: 7 }, 3))
  tab.click("Suggest")
  expect lake(tab) == "A 2 2 10 J"
  for gate in ["pairs", "runs", "suit"] { expect waiting_at(tab, gate) == "" }
  expect prompt(tab) == "The old keeper would leave the gates shut this week."
  expect tab.texts(css("#end-week")) == ["Wait a week"]
}

test "a week can be played by its keys, and holding one down plays no more" {
  tab = open_tab("/")
  pick(tab, "3c")
  tab.press("escape")
  pick(tab, "2c 2d")
  tab.press("p")
  pick(tab, "4h 8h")
  tab.press("s")
  expect waiting_at(tab, "pairs") == "2 2" and waiting_at(tab, "suit") == "4 8"
  tab.key_down("e")
  wait(1s)
  tab.key_repeat("e")
  expect week(tab) == "2 of 11"
}

test "a key asks for a suggestion" {
  tab = open_tab("/")
  pick(tab, "2c")
  tab.press("h")
  expect waiting_at(tab, "runs") == "7 8 9" and lake(tab) == "2 2 3 4"
}

test "keys that are pressed in a dialog don't reach the game" {
  tab = open_tab("/")
  tab.click("New year")
  tab.press("e")
  expect week(tab) == "1 of 11"
}

test "a newcomer is welcomed until they first load a gate, and can read the rules" {
  tab = open_tab("/")
  tab.click("Read the rules")
  expect tab.has_text(css("dialog"), "4 at Alderford and 5 at Saltmouth")
  tab.click("Back to the dam")
  expect tab.is_visible("Your hand is the lake.")
  load(tab, "Runs", "7s 8h 9d")
  tab.click("Take back from Runs")
  expect not tab.is_visible("Your hand is the lake.")
  end_week(tab)
  tab.reload()
  expect not tab.is_visible("Your hand is the lake.")
}

test "a newcomer takes the dam, and is prompted through each step of a first release" {
  tab = open_tab("/")
  expect tab.is_visible("Your hand is the lake.")
  tab.click("Take the dam")
  expect not tab.is_visible("Your hand is the lake.")
  expect prompt(tab) == "Pick cards in the lake, and then a gate."
  expect tab.name_of(css(".map")) == "The valley. Its rivers are empty."
  pick(tab, "7s 8h 9d")
  expect prompt(tab) == "A gate lights up when your cards fit it."
  tab.press("r")
  expect waiting_at(tab, "runs") == "7 8 9"
  expect prompt(tab) == "Check the preview, and release when you're ready."
}

test "the rules give the three stars, with this climate's goal, and explain the runoff" {
  tab = open_tab("/")
  tab.click("How to play")
  expect tab.has_text(css(".help"), "Make 340 power")
  expect tab.has_text(css(".help"), "costs a heart. Lose all 3, and you're dismissed.")
  switch_to_year(tab, :monsoon, 47)
  tab.click("How to play")
  expect tab.texts(css(".help .goals li")) == ["Survive the year", "Harm no town", "Make 550 power"]
  for words in ["the gates stay shut", "weeks are numbered on", "mills and floods still count"] {
    expect tab.has_text(css(".help"), words)
  }
}

test "no run of clicks, keys and reloads breaks the page" {
  set_time_limit(120s)
  tab = open_tab("/")
  tab.run_random_steps(150)
}

test "the water's level follows the cards that are kept" {
  tab = open_tab("/")
  load(tab, "Pairs", "2c 2d")
  load(tab, "Suit", "4h 8h")
  expect tab.attribute(css(".water"), "style") == "height: 25%;"
  tab.click("Take back from Suit")
  expect tab.attribute(css(".water"), "style") == "height: 41%;"
  expect waiting_at(tab, "pairs") == "2 2" and waiting_at(tab, "suit") == ""
}
