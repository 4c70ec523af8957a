// Beginning a career, giving it up, and coming to its end.
import test_tabs { BrowserTab, css, open_blank_tab, open_tab }
import ./player {
  accounts, afloat_at, answer, build, choose_works, end_week, follow_suggestions, lake, open_career,
  open_good_winter, open_saved, play_six_weeks, play_week, question, standing, warnings,
}
import ./rules/record { advised_career }

with test_tabs

const giving_up = "This gives up the career that you're playing."

test "a career is begun by a number from 1 to 9999, and a reload keeps it" {
  tab = open_tab("/")
  expect standing(tab) == ""
  tab.click("New year")
  tab.click("Career")
  for refused in ["0", "10000"] {
    tab.type("Career number", refused)
    expect tab.is_disabled("Begin")
  }

  tab.type("Career number", "7")
  tab.click("Begin")
  expect tab.has_text(css(".year"), "Gentle year 7") and lake(tab) == "2 2 3 4 7 8 9"
  play_week(tab, runs: "7s 8h 9d")
  tab.reload()
  expect standing(tab) == "Career 7 · Year 1 of 5 · Purse 0"
  expect afloat_at(tab, "high_mill") == "7 8 9"
}

test "a link that names no real career is ignored, and one that names a year too offers the year" {
  for number in ["0", "10000", "seven"] {
    expect open_tab("/?career={number}").count(css("dialog[open]")) == 0
  }

  tab = open_tab("/?career=7&climate=monsoon&year=42")
  expect tab.is_checked("Monsoon") and tab.value("Year") == "42"
}

test "another game warns that it gives up a career once its first week has ended" {
  tab = open_career(7)
  tab.click("New year")
  expect not tab.is_visible(giving_up)
  tab.click("Cancel")
  play_week(tab)
  tab.click("New year")
  expect tab.is_visible(giving_up)
  tab.click("Gentle")
  tab.click("Begin")
  tab.click("New year")
  expect standing(tab) == "" and tab.count(css(".best")) == 0
}

test "a career's link warns of a single year that it would give up" {
  tab = open_tab("/")
  play_week(tab)
  tab.visit("/?career=3")
  expect tab.is_visible("This gives up the year that you're playing.")
}

test "a save from before there were careers opens as its single year, with its bests" {
  tab = open_blank_tab()
  tab.store(
    :local,
    "reservoir",
    `{"climate":"gentle","year":7,"moves":[[{"card":6,"gate":"pairs"},{"card":7,"gate":"pairs"}]],`
      + `"bests":[{"climate":"stormy","stars":2,"power":480}]}`,
  )
  tab.visit("/")
  expect afloat_at(tab, "weir_mill") == "2 2" and standing(tab) == ""
  expect tab.count(css(".lost-save")) == 0
  tab.click("New year")
  expect tab.texts(css(".best")) == ["Best: 2 stars, 480 power"]
}

// From the good winter, raises the dam and fills the lake to its brim.
fn fill_raised_lake(tab: BrowserTab) {
  build(tab, ["Raise the dam: First 300"])
  for suit in ["2c 4c Kc", "", ""] {
    play_week(tab, suit: suit)
    expect question(tab) == ""
  }
}

fn overflow_raised_lake(tab: BrowserTab) {
  fill_raised_lake(tab)
  end_week(tab)
  answer(tab, "Risk it")
}

// The bests that "New year" shows once a career has ended, when there's nothing to give up.
fn bests(tab: BrowserTab) -> List<Text> {
  tab.click("New year")
  expect not tab.is_visible(giving_up)
  shown = tab.texts(css(".best"))
  tab.click("Cancel")
  shown
}

test "an overflow of the raised dam ends the career, which can be tried again from its start" {
  set_time_limit(120s)
  tab = open_good_winter()
  fill_raised_lake(tab)
  expect tab.texts(css(".level")) == ["Holding 13 of 13"]
    and tab.count(css(".spilled .floating")) == 0
  expect warnings(tab) == ["The lake will overflow. Release 4 more to be safe."]
  end_week(tab)
  expect question(tab).ends_with("If the lake holds more than 13, the year is lost.")
  answer(tab, "Risk it")
  expect tab.has_text(css(".verdict"), "brought the lake to 17 cards, and it holds only 13.")
  expect tab.is_visible("Your career ends with 1 year survived, 3 stars and a purse of 82.")
  expect tab.texts(css(".history :is(li, p)")) == [
    "Gentle year 7 3 stars, 382 power",
    "Stormy year 8 Lost: 0 stars, 0 power",
    "Works: Raise the dam.",
  ]
  expect tab.texts(css(".console button"))
    == ["Play another game", "Try this career again", "Challenge a friend"]
  expect bests(tab) == ["Best: 1 year survived, 3 stars and a purse of 82"]

  tab.click("Try this career again")
  expect standing(tab) == "Career 7 · Year 1 of 5 · Purse 0"
  expect tab.has_text(css(".year"), "Gentle year 7")
    and tab.texts(css(".level")) == ["Holding 7 of 12"]
}

test "a dam that's raised twice holds 14, and the career's ending lists each work" {
  set_time_limit(120s)
  tab = open_saved(advised_career(157, 3))
  expect standing(tab) == "Career 157 · Year 3 of 5 · Purse 1,476"
  choose_works(tab, [
    "Raise the dam: First 300",
    "Raise the dam: Second 600",
    "Alderford levee: First 150",
    "Marsh Mill: First 150",
  ])
  expect accounts(tab) == ["1,476", "276"]
  tab.click("Begin year 4")
  expect tab.name_of(css(".crest")) == "Raised by 2"
  expect tab.texts(css(".level")) == ["Holding 7 of 14"]

  for _ in 0..2 { end_week(tab) }
  answer(tab, "Risk it")
  expect tab.has_text(css(".verdict"), "brought the lake to 18 cards, and it holds only 14.")
  expect tab.is_visible("Your career ends with 3 years survived, 8 stars and a purse of 276.")
  expect tab.is_visible("Works: Raise the dam (twice), Alderford levee, Marsh Mill.")
}

test "a dismissal ends the career, and the power of that year isn't counted" {
  set_time_limit(120s)
  tab = open_career(7)
  play_six_weeks(tab)
  for suit in ["6d Jd Qd Kd", "", ""] { play_week(tab, suit: suit) }
  answer(tab, "Lose the year")
  end_week(tab)
  expect tab.is_visible("The valley has had enough")
    and tab.has_text(css(".verdict"), "You made 136 power")
  expect tab.texts(css(".history li")) == ["Gentle year 7 Lost: 0 stars, 0 power"]
  expect bests(tab) == ["Best: 0 years survived, 0 stars and a purse of 0"]
}

test "a whole career ends with its fifth year, stays the best, and has a link" {
  set_time_limit(300s)
  tab = open_good_winter()
  overflow_raised_lake(tab)
  tab.click("Try this career again")
  for stage, purse in ["382", "832", "1,298", "1,860", "2,402"] {
    if stage > 0 { build(tab, []) }
    follow_suggestions(tab)
    expect standing(tab) == "Career 7 · Year {stage + 1} of 5 · Purse {purse}"
  }

  score = "5 years survived, 8 stars and a purse of 2,402"
  expect tab.count(css(".winter")) == 0 and tab.is_visible("Your career ends with {score}.")
  expect tab.texts(css(".history :is(li, p)")) == [
    "Gentle year 7 3 stars, 382 power",
    "Stormy year 8 1 star, 450 power",
    "Stormy year 9 1 star, 466 power",
    "Monsoon year 10 2 stars, 562 power",
    "Monsoon year 11 1 star, 542 power",
    "Works: none.",
  ]
  expect bests(tab) == ["Best: {score}"]

  tab.click("Challenge a friend")
  message = tab.copied() else panic("nothing was copied")
  expect message.starts_with("I got {score}") and message.ends_with("/?career=7")
  friend = open_tab("/?career=7", browser: "friend")
  expect friend.is_checked("Career") and friend.value("Career number") == "7"

  tab.click("Try this career again")
  follow_suggestions(tab)
  overflow_raised_lake(tab)
  expect bests(tab) == ["Best: {score}"]
}

test "the rules explain careers, with the price of each work" {
  tab = open_tab("/")
  tab.click("How to play")
  for words in ["gentle, stormy, stormy, monsoon, monsoon", "Hearts carry over", "one heart back"] {
    expect tab.has_text(css(".career-rules"), words)
  }

  expect tab.texts(css(".prices li")) == [
    "Raise the dam for 300, and a second for 600. The lake holds 1 more.",
    "Alderford levee for 150, and a second for 300. Its limit is 1 higher.",
    "Saltmouth levee for 250, and a second for 500. Its limit is 1 higher.",
    "Marsh Mill for 150. Earns on Suit cards as they're released.",
  ]
}
