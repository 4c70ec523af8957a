// The question before a release that's sure to take the last heart.
import test_tabs { BrowserTab, css, open_tab, wait }
import ./player {
  afloat_at, amends, answer, end_week, hearts, load, open_before_fatal_pairs, open_saved, open_year,
  play_six_weeks, play_week, question, standing, waiting_at, warnings, week,
}
import ./rules/record { advised_spring, advised_until }

with test_tabs

fn asking(left: Str, harms: [Str]) -> Text {
  "Give up your last heart? The year will be lost. You have {left} left, and no later release "
    + "could prevent this: {harms.join(" ")}"
}

test "floods that would take the last heart are asked about once, and going back saves nothing" {
  tab = open_before_fatal_pairs()
  saved = tab.stored(:local, "reservoir")
  end_week(tab)
  expect question(tab) == asking("3 hearts", [
    "Alderford floods in week 3.",
    "Alderford floods in week 4.",
    "Saltmouth floods in week 5.",
    "Saltmouth floods in week 6.",
  ])

  answer(tab, "Go back")
  expect week(tab) == "3 of 14"
  expect waiting_at(tab, "pairs") == "A A 3 3 J J" and tab.stored(:local, "reservoir") == saved

  end_week(tab)
  answer(tab, "Lose the year")
  for _ in 0..2 {
    end_week(tab)
    expect question(tab) == ""
  }

  for _ in 0..2 {
    expect tab.is_visible("The valley has had enough")
    expect week(tab) == "5 of 14"
    expect tab.texts(css("[aria-current] .week")) == ["5"]
    tab.reload()
  }
}

test "waiting is asked about once its thirst is certain, and a pair can still save the heart" {
  set_time_limit(120s)
  tab = open_tab("/")
  play_six_weeks(tab)
  play_week(tab, suit: "6d Jd Qd Kd")
  expect warnings(tab) == [8, 9, 10].map(week => "Alderford has no water coming for week {week}.")
  end_week(tab)
  expect question(tab) == ""

  end_week(tab)
  expect question(tab) == asking("2 hearts", [
    "Alderford has no water coming for week 9.",
    "Alderford has no water coming for week 10.",
  ])

  answer(tab, "Go back")
  play_week(tab, pairs: "2s 2c")
  expect question(tab) == "" and week(tab) == "10 of 11"
}

test "floods in the runoff are asked about in the last week, and not again" {
  set_time_limit(120s)
  tab = open_tab("/")
  play_six_weeks(tab)
  for pairs in ["2s 2c", "3h 3d", "", ""] { play_week(tab, pairs: pairs) }
  play_week(tab, pairs: "4s 4c 6s 6d Kc Kd")
  expect question(tab) == asking("2 hearts", [
    "Alderford has no water coming for week 11.",
    "Alderford floods in week 12.",
    "Saltmouth floods in week 14.",
  ])

  answer(tab, "Lose the year")
  wait(10s)
  expect question(tab) == "" and tab.is_visible("The valley has had enough")
  expect week(tab) == "11 of 11"
  expect tab.count(css(".calendar [aria-current]")) == 0
}

test "one question gives both the last heart and an overflow" {
  tab = open_year(:monsoon, 47)
  play_week(tab, runs: "10s Jh Qd Kd")
  play_week(tab, pairs: "8s 8h")
  play_week(tab, pairs: "As Ac Jc Jd")
  play_week(tab, suit: "10c Qc")
  expect question(tab)
    == asking("2 hearts", ["Saltmouth floods in week 5.", "Saltmouth floods in week 6."])
      + " The lake could overflow first. You're keeping 9 cards, and next week brings 2 to 4 more."
      + " If the lake holds more than 12, the year is lost."

  answer(tab, "Lose the year")
  expect question(tab) == "" and week(tab) == "5 of 16"
  end_week(tab)
  expect question(tab).starts_with("Risk an overflow? You're keeping")
  expect not question(tab).contains("heart")
}

test "Escape goes back, and the key that ends the week doesn't say yes" {
  tab = open_before_fatal_pairs()
  for _ in 0..2 { tab.press("e") }
  expect tab.is_visible("Give up your last heart?") and tab.is_focused("Go back")
  tab.press("escape")
  expect question(tab) == "" and waiting_at(tab, "pairs") == "A A 3 3 J J"
}

test "a yes isn't applied to a game that another tab has moved on" {
  first = open_before_fatal_pairs()
  end_week(first)
  second = open_tab("/")
  play_week(second, pairs: "As Ac")
  saved = second.stored(:local, "reservoir")
  answer(first, "Lose the year")
  expect first.stored(:local, "reservoir") == saved and afloat_at(first, "weir_mill") == "A A"
}

// Week 5 of a year with two hearts and a purse of 890. The pairs would meet a run at both towns.
fn open_before_costly_pairs() -> BrowserTab {
  tab = open_saved(advised_until(advised_spring(157, 2), 5))
  load(tab, "Pairs", "9h 9c 10h 10c")
  tab
}

test "a release that amends could make good says so, and once they're made it isn't asked about" {
  tab = open_before_costly_pairs()
  saved = tab.stored(:local, "reservoir")
  end_week(tab)
  expect question(tab).starts_with(
    "Risk your last heart? The year will be lost unless you make amends in time, for 200. "
      + "Even that may not be enough. You have 2 hearts left, and no later release could prevent this: "
      + "Alderford floods in week 6. Saltmouth floods in week 8. The lake could overflow first. "
      + "You're keeping 6 cards"
  )

  answer(tab, "Go back")
  expect tab.stored(:local, "reservoir") == saved
  tab.click(amends)
  end_week(tab)
  expect question(tab).starts_with("Risk an overflow?")
}

test "a keeper who puts amends off is asked again in the last week that they could save" {
  set_time_limit(120s)
  tab = open_before_costly_pairs()
  end_week(tab)
  answer(tab, "Risk it")
  for _ in 0..2 {
    tab.click("Suggest")
    end_week(tab)
    expect question(tab) == ""
  }

  end_week(tab)
  expect question(tab) == asking("1 heart", [
    "Saltmouth floods in week 8.",
    "Going back to make amends first, for 200, would leave you a heart.",
  ])

  answer(tab, "Go back")
  tab.click(amends)
  tab.click("Suggest")
  end_week(tab)
  expect question(tab) == "" and hearts(tab) == "1 of 3 hearts"
  expect week(tab) == "9 of 14"
}

test "a release that amends couldn't make good says that the year will be lost, and offers no hope" {
  tab = open_before_costly_pairs()
  end_week(tab)
  answer(tab, "Risk it")
  play_week(tab, pairs: "Ah Ad 7s 7c Ks Kd")
  expect question(tab) == asking("2 hearts", [
    "Alderford floods in week 6.",
    "Alderford floods in week 7.",
    "Saltmouth floods in week 8.",
    "Saltmouth floods in week 9.",
  ])
}

test "amends may not be enough while any later week has rain, though the next has none" {
  tab = open_saved(advised_until(advised_spring(27, 1), 10))
  expect hearts(tab) == "1 of 3 hearts" and standing(tab) == "Career 27 · Year 2 of 5 · Purse 372"
  expect tab.texts(css(".forecast")) == ["Next week: No rain"]
  expect tab.name_of(css(".season-dry li:nth-child(3)")) == "Week 12: Drizzle, 1–2 cards"
  end_week(tab)
  expect question(tab)
    == "Risk your last heart? The year will be lost unless you make amends in time, for 200. "
      + "Even that may not be enough. You have 1 heart left, and no later release could prevent "
      + "this: Alderford has no water coming for week 11."

  answer(tab, "Go back")
  play_week(tab, pairs: "10h 10c")
  expect question(tab) == "" and week(tab) == "11 of 14"
}
