import json
import test_tabs { BrowserTab, css, open_blank_tab, open_tab, wait }
import ./player {
  accounts, build, flood_both_towns, hearts, lake, logbook, open_career, open_good_winter,
  open_saved, play_perfect_year, play_six_weeks, play_week, question, standing, switch_to_year,
  week,
}
import ./rules/record { advised_career, advised_spring, play_out }
import ./rules/works { Works }

with test_tabs

const dam = "Raise the dam: First 300"
const second_dam = "Raise the dam: Second 600"
const alderford = "Alderford levee: First 150"
const saltmouth = "Saltmouth levee: First 250"
const mill = "Marsh Mill: First 150"

fn count_addable(tab: BrowserTab) -> Int { tab.count(css(".offer input:enabled:not(:checked)")) }

test "winter shows the year's result, the purse, the works and the next year" {
  set_time_limit(120s)
  tab = open_career(7)
  play_perfect_year(tab)
  expect standing(tab) == "Career 7 · Year 1 of 5 · Purse 0" and tab.count(css(".offer")) == 0
  wait(10s)
  expect tab.is_visible("You made 382 power, with no floods and no thirsty weeks.")
  expect tab.count(css(".stars .won")) == 3 and accounts(tab) == ["382", "382"]
  expect standing(tab) == "Career 7 · Year 1 of 5 · Purse 382"
  expect tab.texts(css(".next-year"))
    == ["Next: Stormy year 8, with 3 hearts and a goal of 470 power."]
  expect tab.texts(css(".offer b")) == ["300", "600", "150", "300", "250", "500", "150"]

  // The year can't be retried, and a key that's pressed once too often doesn't end the winter.
  for key in ["enter", "e"] { tab.press(key) }
  expect tab.texts(css(".console button")) == ["Begin year 2"]

  build(tab, [])
  expect tab.has_text(css(".year"), "Stormy year 8") and lake(tab) == "2 4 9 9 J K"
  tab.press("e")
  expect week(tab) == "2 of 14"
}

test "works are chosen as far as the purse goes, can be taken back, and don't outlast a reload" {
  tab = open_good_winter()
  played = logbook(tab)
  expect count_addable(tab) == 4
  tab.click(dam)
  expect accounts(tab) == ["382", "82"] and count_addable(tab) == 0
  for offer in [dam, alderford, mill] { tab.click(offer) }
  expect accounts(tab) == ["382", "82"] and tab.is_checked(mill) and not tab.is_checked(dam)
  expect logbook(tab) == played

  tab.reload()
  expect accounts(tab) == ["382", "382"] and tab.count(css(".offer :checked")) == 0
}

test "a choice from a tab that hasn't heard of the next year is dropped" {
  tab = open_good_winter()
  elsewhere = advised_spring(7, 1, works: Works { dam: 1 })
  tab.store(:local, "reservoir", json.encode(elsewhere), is_heard: false)
  build(tab, [saltmouth])
  expect standing(tab) == "Career 7 · Year 2 of 5 · Purse 82"
  expect tab.texts(css(".level")) == ["Holding 6 of 13"]
  expect tab.texts(css(".town-state")) == ["limit 4", "limit 5"]
  expect tab.stored(:local, "reservoir") == json.encode(elsewhere)
}

// Career 7's second winter, as it was saved before there were amends.
const old_save: Str = embed "before_amends.json"

test "a choice from an earlier winter is dropped, and a save from before amends opens as it did" {
  stale = open_good_winter()
  stale.store(:local, "reservoir", old_save, is_heard: false)
  build(stale, [saltmouth])
  expect stale.stored(:local, "reservoir") == old_save

  fresh = open_blank_tab(browser: "other")
  fresh.store(:local, "reservoir", old_save)
  fresh.visit("/")
  for tab in [stale, fresh] {
    expect standing(tab) == "Career 7 · Year 2 of 5 · Purse 832" and accounts(tab) == ["832", "832"]
    expect tab.count(css(".offer.built, .offer :checked, .lost-save")) == 0
  }
}

test "a tab that hears of the next year follows it, and takes no choice into the next winter" {
  (first, second) = (open_good_winter(), open_tab("/"))
  second.click(saltmouth)
  build(first, [dam])
  expect standing(second) == "Career 7 · Year 2 of 5 · Purse 82"
  second.store(:local, "reservoir", json.encode(advised_career(7, 2)))
  expect accounts(second) == ["832", "832"]
}

test "a keeper who scrapes through can afford one work, and begins the next year with two hearts" {
  set_time_limit(120s)
  tab = open_career(7)
  play_six_weeks(tab)
  for pairs in ["2s 2c", "3h 3d", "", "", ""] { play_week(tab, pairs: pairs) }
  wait(10s)
  expect hearts(tab) == "1 of 3 hearts" and tab.count(css(".stars .won")) == 1
  expect tab.has_text(css(".next-year"), "with 2 hearts") and count_addable(tab) == 2
  for (chosen, other) in [(alderford, mill), (mill, alderford)] {
    tab.click(chosen)
    expect accounts(tab) == ["152", "2"] and tab.is_disabled(other)
    tab.click(chosen)
  }

  tab.visit("/?climate=monsoon&year=42")
  expect tab.is_visible("This gives up the career that you're playing.")
  tab.click("Cancel")
  build(tab, [])
  tab.click("How to play")
  expect hearts(tab) == "2 of 3 hearts" and tab.has_text(css(".help"), "Lose both, and you're")
  tab.click("Back to the dam")
  flood_both_towns(tab)
  expect question(tab)
    == "Give up your last heart? The year will be lost. You have 2 hearts left, and no later "
      + "release could prevent this: Alderford floods in week 4. Saltmouth floods in week 6."

  switch_to_year(tab, :stormy, 8)
  flood_both_towns(tab)
  expect question(tab) == "" and week(tab) == "4 of 14"
}

test "both of a work can be built in one winter, the first before the second" {
  set_time_limit(120s)
  tab = open_saved(advised_career(157, 2))
  expect accounts(tab) == ["890", "890"] and tab.count(css(".stars .won")) == 2
  expect tab.has_text(css(".next-year"), "with 2 hearts")

  tab.store(:local, "reservoir", json.encode(advised_career(157, 3)))
  expect hearts(tab) == "2 of 3 hearts" and tab.count(css(".stars .won")) == 3
  expect tab.has_text(css(".verdict"), "You made 586 power") and tab.is_disabled(second_dam)
  for offer in [dam, second_dam, dam] { tab.click(offer) }
  expect accounts(tab) == ["1,476", "1,476"] and not tab.is_checked(second_dam)

  for offer in [dam, second_dam, alderford, "Alderford levee: Second 300"] { tab.click(offer) }
  expect accounts(tab) == ["1,476", "126"] and tab.count(css(".offer")) == 7
  build(tab, [])
  expect tab.has_text(css(".year"), "Monsoon year 160") and hearts(tab) == "3 of 3 hearts"
  expect standing(tab) == "Career 157 · Year 4 of 5 · Purse 126"
  expect tab.has_text(css(".level"), " of 14")
    and tab.texts(css(".town-state")) == ["limit 6", "limit 5"]
}

test "a later winter shows what's built, and asks only the price of what's new" {
  set_time_limit(120s)
  var record = advised_spring(7, 1, works: Works { alderford_levee: 1, has_marsh_mill: true })
  play_out(edit record)
  tab = open_saved(record)
  expect tab.texts(css(".work-alderford_levee .offer")) == ["Built", "Second 300"]
  expect tab.texts(css(".work-marsh_mill .offer")) == ["Built"]

  purse = 382 - 300 + record.replay().power()
  tab.click("Alderford levee: Second 300")
  expect accounts(tab) == [purse.with_commas(), (purse - 300).with_commas()]
}

test "a purse of exactly 300 raises the dam" {
  tab = open_saved(advised_career(4, 1))
  build(tab, [dam])
  expect standing(tab) == "Career 4 · Year 2 of 5 · Purse 0"
}

test "career 9999 goes on to year 1" {
  tab = open_saved(advised_career(9999, 1))
  expect tab.texts(css(".next-year b")) == ["Stormy year 1"]
  build(tab, [])
  expect tab.texts(css(".year")) == ["· Stormy year 1"] and lake(tab) == "5 6 7 7 9"
}

test "no run of clicks, keys and reloads from a winter breaks the page" {
  set_time_limit(120s)
  open_saved(advised_career(157, 3)).run_random_steps(60)
}
