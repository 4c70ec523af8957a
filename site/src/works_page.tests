// Stormy year 8, in the valley as it was built in the good winter.
import test_tabs { BrowserTab, css }
import ./player {
  build, end_week, lake, load, logbook, open_good_winter, play_week, power, previewed_at, standing,
  warnings,
}

with test_tabs

const all_clear = "No overflow next week, and no flood in sight."

// How many new crests there are on the dam, levees at each town, and mills.
fn drawn_works(tab: BrowserTab) -> List<Int> {
  [".crest", ".town-alderford .levee", ".town-saltmouth .levee", ".mill"].map(
    part => tab.count(css(part))
  )
}

// Plays four weeks, and loads a pair that would meet a run at Alderford.
fn crowd_alderford(tab: BrowserTab) {
  expect lake(tab) == "2 4 9 9 J K"
  play_week(tab, suit: "2c 4c")
  play_week(tab)
  play_week(tab, pairs: "6h 6d 9c 9d")
  play_week(tab, runs: "Js Qs Kc")
  load(tab, "Pairs", "9s 9h")
  load(tab, "Suit", "Ah 3h 4h 7h")
  expect previewed_at(tab, "alderford") == "0 5 0 0 0"
}

test "a levee and a mill count in their career, and not in the same year played alone" {
  set_time_limit(120s)
  tab = open_good_winter()
  build(tab, ["Alderford levee: First 150", "Marsh Mill: First 150"])
  crowd_alderford(tab)
  expect warnings(tab) == [all_clear] and drawn_works(tab) == [0, 1, 0, 4]
  end_week(tab)
  for _ in 0..2 {
    expect power(tab) == "141" and logbook(tab)[0] == "1|6|2|0|0|6|"
    expect standing(tab) == "Career 7 · Year 2 of 5 · Purse 82"
    tab.reload()
  }

  tab.click("How to play")
  expect tab.has_text(css(".help"), "Turns one mill, misses Alderford")
  tab.click("Back to the dam")

  tab.click("New year")
  tab.click("Stormy")
  tab.type("Year", "8")
  expect tab.is_visible("This gives up the career that you're playing.")
  tab.click("Begin")
  crowd_alderford(tab)
  expect warnings(tab) == ["Alderford floods in week 6."] and drawn_works(tab) == [0, 0, 0, 3]
  end_week(tab)
  expect power(tab) == "120"
}

test "Saltmouth's levee takes a sixth card, and not a seventh" {
  tab = open_good_winter()
  build(tab, ["Saltmouth levee: First 250"])
  expect standing(tab).ends_with("Purse 132") and drawn_works(tab) == [0, 0, 1, 3]
  play_week(tab, suit: "2c 4c")
  play_week(tab)
  play_week(tab, pairs: "6h 6d 9c 9d")
  load(tab, "Suit", "Ah 4h")
  expect previewed_at(tab, "saltmouth") == "0 0 6 0 0" and warnings(tab) == [all_clear]
  load(tab, "Suit", "7h")
  expect previewed_at(tab, "saltmouth") == "0 0 7 0 0" and tab.count(css("rect.excess")) == 1
  expect warnings(tab) == ["Saltmouth floods in week 6."]

  expect tab.texts(css(".town-state")) == ["limit 4", "limit 6"]
  expect tab.texts(css(".preview .labels small")) == ["limit 4", "limit 6"]
  tab.click("How to play")
  expect tab.has_text(css(".help"), "4 at Alderford and 6 at Saltmouth")
  expect tab.has_text(css(".help"), "Turns no mill")
}

test "a raised dam is drawn, and the rules give what the lake now holds" {
  tab = open_good_winter()
  build(tab, ["Raise the dam: First 300"])
  expect drawn_works(tab) == [1, 0, 0, 3] and tab.name_of(css(".crest")) == "Raised by 1"
  tab.click("How to play")
  expect tab.has_text(css(".help"), "more than 13 cards in the lake")
}
