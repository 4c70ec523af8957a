import test_tabs { css, open_tab }
import ./player { afloat_at, end_week, load, prompt }

with test_tabs

test "the map follows a run past its two mills, and a suit through the marsh" {
  tab = open_tab("/")
  load(tab, "Runs", "7s 8h 9d")
  expect tab.count(css("[data-reach]")) == 0
  end_week(tab)
  expect afloat_at(tab, "high_mill") == "7 8 9" and tab.texts(css(".earned")) == ["+24"]
  expect tab.attribute(css(".map"), "aria-label")
    == "The valley. At High Mill: 7 of spades, 8 of hearts, 9 of diamonds."

  load(tab, "Suit", "2h 4h 10h Jh")
  end_week(tab)
  expect afloat_at(tab, "low_mill") == "7 8 9" and afloat_at(tab, "marsh") == "2 4 10 J"
  end_week(tab)
  expect afloat_at(tab, "alderford") == "7 8 9" and afloat_at(tab, "reeds") == "2 4 10 J"
  expect tab.texts(css(".town-state")) == ["limit 4", "limit 5"]
  expect tab.count(css(".earned")) == 0
}

test "a pair that catches up with a run floods Alderford" {
  tab = open_tab("/")
  tab.resize(1280, 800)
  load(tab, "Runs", "7s 8h 9d")
  end_week(tab)
  load(tab, "Pairs", "2c 2d")
  end_week(tab)
  end_week(tab)
  expect afloat_at(tab, "alderford") == "2 2 7 8 9"
  expect tab.texts(css(".town-state")) == ["Flooded: 5 of 4", "limit 5"]
  expect tab.texts(css(".flooded .town-name")) == ["Alderford"]

  // The middle card of the five is in the middle of Alderford's pool.
  expect tab.attribute(css(".traveler", text: "7"), "style") == "translate: 395px 190px;"
}

test "each week ends with a sentence on what happened" {
  tab = open_tab("/")
  load(tab, "Runs", "7s 8h 9d")
  end_week(tab)
  expect prompt(tab) == "The mills made 24. Rain dealt 4 cards."
  load(tab, "Pairs", "2c 2d")
  end_week(tab)
  expect prompt(tab) == "The mills made 28. Rain dealt 1 card."
  end_week(tab)
  expect prompt(tab) == "Alderford flooded! Rain dealt 4 cards."
}
