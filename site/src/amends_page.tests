import json
import test_tabs { BrowserTab, css, open_tab, wait }
import ./player {
  accounts, amends, answer, build, choose_works, end_week, flood_both_towns, follow_suggestions,
  hearts, load, open_good_winter, open_saved, pick, play_week, power, standing, switch_to_year,
  waiting_at, week,
}
import ./rules/gates { Plan }
import ./rules/record { advised_spring, advised_until, remorseful_career }
import ./rules/works { Works }

with test_tabs

// The week, the hearts and the purse.
fn state(tab: BrowserTab) -> Text {
  (number, _) = week(tab).cut(' ')
  "Week {number}, {hearts(tab)}, {tab.texts(css(".purse")).join("")}"
}

fn play_four_careless_weeks(tab: BrowserTab) {
  flood_both_towns(tab)
  play_week(tab, runs: "Js Qs Kc")
}

test "amends restore a heart for 200, leave the week as it was, and are saved at once" {
  set_time_limit(120s)
  tab = open_good_winter()
  build(tab, [])
  expect state(tab) == "Week 1, 3 of 3 hearts, Purse 382" and not tab.is_visible(amends)
  play_four_careless_weeks(tab)
  expect state(tab) == "Week 5, 2 of 3 hearts, Purse 382"
  load(tab, "Suit", "Ah 3h")
  pick(tab, "4h")
  tab.click(amends)
  expect state(tab) == "Week 5, 3 of 3 hearts, Purse 182" and not tab.is_visible(amends)
  expect power(tab) == "84" and waiting_at(tab, "suit") == "A 3"
  expect tab.name_of(css(".floating[aria-pressed=true]")) == "4 of hearts"
  expect tab.is_visible("You made amends, and have a heart back.")
  tab.reload()
  expect state(tab) == "Week 5, 3 of 3 hearts, Purse 182"

  end_week(tab)
  answer(tab, "Risk it")
  score = "1 year survived, 3 stars and a purse of 182"
  expect tab.has_text(css(".verdict"), "brought the lake to 15 cards")
  expect tab.is_visible("Your career ends with {score}.") and not tab.is_visible(amends)
  expect tab.texts(css(".history li"))
    == ["Gentle year 7 3 stars, 382 power", "Stormy year 8 made amends Lost: 0 stars, 0 power"]
  tab.click("New year")
  expect tab.texts(css(".best")) == ["Best: {score}"]
  tab.click("Cancel")
  tab.click("Try this career again")
  expect standing(tab) == "Career 7 · Year 1 of 5 · Purse 0"
}

test "amends are made once a year, never by a suggestion, and leave less to build with" {
  set_time_limit(120s)
  tab = open_saved(advised_spring(157, 2))
  tab.click("Suggest")
  expect state(tab) == "Week 1, 2 of 3 hearts, Purse 890"
  tab.reload()
  tab.click(amends)
  expect state(tab) == "Week 1, 3 of 3 hearts, Purse 690"
  play_week(tab, runs: "Jd Qd Kh")
  play_week(tab, pairs: "3h 3c")
  play_week(tab, runs: "Jh Qh Kc")
  for _ in 0..2 {
    expect state(tab) == "Week 4, 2 of 3 hearts, Purse 690" and not tab.is_visible(amends)
    tab.reload()
  }

  follow_suggestions(tab)
  expect state(tab) == "Week 14, 1 of 3 hearts, Purse 1,172" and not tab.is_visible(amends)
  expect tab.has_text(css(".verdict"), "You made 482 power")
  choose_works(tab, [
    "Raise the dam: First 300",
    "Raise the dam: Second 600",
    "Alderford levee: First 150",
  ])
  expect accounts(tab) == ["1,172", "122"]
  expect tab.is_disabled("Marsh Mill: First 150")
  tab.reload()
  build(tab, [])
  expect state(tab) == "Week 1, 2 of 3 hearts, Purse 1,172"
  tab.click(amends)
  expect state(tab) == "Week 1, 3 of 3 hearts, Purse 972"
}

test "a purse of 200 is enough, and 199 isn't, whatever power the year has made" {
  set_time_limit(120s)
  tab = open_saved(advised_spring(277, 2, works: Works { dam: 1, alderford_levee: 1 }))
  expect state(tab) == "Week 1, 2 of 3 hearts, Purse 200"
  tab.click(amends)
  expect state(tab) == "Week 1, 3 of 3 hearts, Purse 0"

  short = open_saved(advised_spring(275, 2, works: Works { dam: 1, saltmouth_levee: 1 }))
  for number in 1..=4 {
    expect state(short) == "Week {number}, 2 of 3 hearts, Purse 199"
      and not short.is_visible(amends)
    short.click("Suggest")
    end_week(short)
  }

  expect power(short) != "0" and not short.is_visible(amends)
}

test "amends are offered in the last week, but not in the runoff or in a single year" {
  set_time_limit(120s)
  tab = open_saved(advised_until(advised_spring(157, 1), 14))
  expect state(tab) == "Week 14, 2 of 3 hearts, Purse 392" and tab.is_visible(amends)
  tab.click("Suggest")
  end_week(tab)
  expect tab.has_text(css(".prompt"), "running off")
  expect state(tab) == "Week 14, 1 of 3 hearts, Purse 392" and not tab.is_visible(amends)

  switch_to_year(tab, :stormy, 8)
  play_four_careless_weeks(tab)
  expect hearts(tab) == "2 of 3 hearts" and not tab.is_visible(amends)
}

test "amends from a tab that hasn't heard of the next week are dropped, and its gates emptied" {
  var record = advised_spring(157, 2)
  tab = open_saved(record)
  load(tab, "Pairs", "Kh Kc")
  record.end_week(copy record, Plan {})
  tab.store(:local, "reservoir", json.encode(record), is_heard: false)
  tab.click(amends)
  expect state(tab) == "Week 2, 2 of 3 hearts, Purse 890" and waiting_at(tab, "pairs") == ""
  expect tab.stored(:local, "reservoir") == json.encode(record)
  expect not tab.is_visible("You made amends, and have a heart back.")
}

test "two tabs pay for one heart once, and neither plays a week from before the other's amends" {
  spring = advised_spring(157, 2)
  (first, second) = (open_saved(spring), open_tab("/"))
  first.click(amends)
  expect state(second) == "Week 1, 3 of 3 hearts, Purse 690" and not second.is_visible(amends)

  amended = first.stored(:local, "reservoir") else panic("amends are saved")
  for button in [amends, "Wait a week"] {
    second.store(:local, "reservoir", json.encode(spring))
    second.store(:local, "reservoir", amended, is_heard: false)
    second.click(button)
    wait(1s)
    expect state(second) == "Week 1, 3 of 3 hearts, Purse 690"
  }
}

test "the keys still work once the button for amends has gone" {
  tab = open_saved(advised_spring(157, 2))
  tab.press_in(amends, "enter")
  tab.press("enter")
  expect state(tab) == "Week 1, 3 of 3 hearts, Purse 690"
  tab.press("e")
  expect state(tab) == "Week 2, 3 of 3 hearts, Purse 690"
}

test "a career's ending marks each survived year with amends, the fifth too" {
  set_time_limit(120s)
  tab = open_saved(remorseful_career(7))
  expect tab.texts(css(".history li")) == [
    "Gentle year 7 3 stars, 382 power",
    "Stormy year 8 made amends 1 star, 450 power",
    "Stormy year 9 made amends 1 star, 466 power",
    "Monsoon year 10 made amends 2 stars, 562 power",
    "Monsoon year 11 made amends 1 star, 542 power",
  ]
  expect tab.is_visible("Your career ends with 5 years survived, 8 stars and a purse of 1,602.")
}

test "the rules explain amends, and no longer speak of both hearts once there are three" {
  tab = open_saved(advised_spring(157, 2))
  tab.click(amends)
  tab.click("How to play")
  expect tab.has_text(css(".year-rules"), "Lose your last, and you're dismissed.")
  for words in ["“Make amends” restores one", "200 from the purse", "once a year"] {
    expect tab.has_text(css(".career-rules"), words)
  }
}
