import test_tabs { css, open_tab }
import ./player {
  afloat_at, answer, end_week, load, open_before_fatal_pairs, play_six_weeks, play_week,
  previewed_at, warnings, week,
}

with test_tabs

test "the preview adds the gates' cards to the water that's already traveling" {
  tab = open_tab("/")
  expect tab.texts(css(".preview .labels p")) == ["Alderford limit 4", "Saltmouth limit 5", "Power"]
  expect previewed_at(tab, "alderford") == "0 0 0 0 0"
  load(tab, "Runs", "7s 8h 9d")
  expect previewed_at(tab, "alderford") == "0 0 3 0 0"
  end_week(tab)
  expect previewed_at(tab, "alderford") == "0 3 0 0 0" and tab.count(css(".flood")) == 0

  load(tab, "Pairs", "2c 2d")
  load(tab, "Suit", "10h Jh")
  expect previewed_at(tab, "alderford") == "0 5 0 0 0"
  expect previewed_at(tab, "saltmouth") == "0 0 2 5 0"
  expect tab.texts(css(".preview .power")) == ["+28", "+0", "+0", "+0", "+0"]
  expect tab.texts(css(".preview .title")) == ["This week", "Week 3", "Week 4", "Week 5", "Week 6"]
  expect tab.count(css(".flood")) == 1 and tab.count(css(".ahead-1 .gauge-alderford.flood")) == 1

  expect warnings(tab) == ["Alderford floods in week 3."]

  boxes = ["traveling", "planned", "excess"].map(kind => tab.count(css(".ahead-1 rect.{kind}")))
  expect boxes == [3, 2, 1]
  expect tab.attribute(css(".ahead-1"), "aria-label")
    == "Week 3: 5 at Alderford, a flood; 0 at Saltmouth; 0 power"
}

test "pointing at a week shows it on the map, and changes nothing" {
  tab = open_tab("/")
  load(tab, "Runs", "7s 8h 9d")
  tab.hover(css(".ahead-2"))
  expect afloat_at(tab, "alderford") == "7 8 9" and tab.is_visible("Preview of week 3")
  tab.hover(css("h1"))
  expect tab.count(css("[data-reach]")) == 0 and not tab.is_visible("Preview of week 3")
  expect week(tab) == "1 of 11"
}

test "the page asks before a week that could overflow the lake, and keeps the plan if told not to" {
  tab = open_tab("/")
  expect warnings(tab) == ["No overflow next week, and no flood in sight."]
  end_week(tab)
  expect warnings(tab) == ["The lake may overflow. Release 1 more to be safe."]
  expect tab.count(css(".spilled .raindrop")) == 1
  load(tab, "Pairs", "2c 2d")
  end_week(tab)

  // Drizzle has brought a tenth card, and a downpour of 4 or 5 is next.
  expect warnings(tab) == ["The lake will overflow. Release 3 more to be safe."]
  load(tab, "Suit", "10h Jh")
  expect warnings(tab) == ["The lake may overflow. Release 1 more to be safe."]
  end_week(tab)
  expect tab.has_text(css("dialog"), "You're keeping 8 cards, and next week brings 4 to 5 more.")
  tab.click("Go back")
  expect week(tab) == "3 of 11" and tab.is_visible("Release 2 cards")
}

test "a gauge draws its town's limit, and what Alderford needs in a dry week" {
  set_time_limit(120s)
  tab = open_tab("/")
  play_six_weeks(tab)

  // Each box is 14 wide. This is the last wet week, and the four that follow are dry.
  expect tab.attribute(css(".ahead-0 .gauge-alderford .limit"), "d") == "M56 0v25"
  expect tab.attribute(css(".ahead-0 .gauge-saltmouth .limit"), "d") == "M70 0v25"
  expect tab.attribute(css(".ahead-1 .gauge-alderford .need"), "d") == "M2 26h24"
  expect tab.count(css(".need")) == 4 and tab.count(css(".thirst .need")) == 4
  load(tab, "Pairs", "Ks Kc")
  expect tab.count(css(".thirst .need")) == 3
}

test "the page spells out a flood that would take the last heart, behind three other dangers" {
  set_time_limit(120s)
  tab = open_tab("/")
  play_six_weeks(tab)
  play_week(tab, suit: "6d Jd Qd Kd")
  load(tab, "Pairs", "2s 2c 3h 3d Ks Kc")
  expect warnings(tab) == [
    "Alderford has no water coming for week 8.",
    "Alderford floods in week 9.",
    "Alderford has no water coming for week 10.",
    "Saltmouth floods in week 11.",
  ]
  expect tab.count(css(".warnings .thirst")) == 2
  expect tab.count(css(".ahead-3 .gauge-saltmouth.flood")) == 1
}

test "no overflow is foretold in the week that takes the last heart, since no rain will follow it" {
  tab = open_before_fatal_pairs()
  end_week(tab)
  answer(tab, "Lose the year")
  end_week(tab)
  expect tab.texts(css(".level")) == ["Holding 12 of 12"]
  expect tab.has_text(css(".forecast"), "Showers, 2–4 cards")
  expect warnings(tab)
    == ["This year can't be saved.", "Saltmouth floods in week 5.", "Saltmouth floods in week 6."]
  end_week(tab)
  expect tab.is_visible("The valley has had enough")
}

test "the preview marks the weeks after the last as runoff" {
  set_time_limit(120s)
  tab = open_tab("/")
  for _ in 0..10 {
    tab.click("Suggest")
    end_week(tab)
  }

  expect tab.texts(css(".preview .title"))
    == ["This week", "Week 12 runoff", "Week 13 runoff", "Week 14 runoff", "Week 15 runoff"]
  expect tab.name_of(css(".ahead-2")) == "Week 13, runoff: 0 at Alderford; 4 at Saltmouth; 0 power"
}
