// Beginning a career, giving it up, and coming to its end.
import test_tabs { css, open_blank_tab, open_tab }
import ./player { afloat_at, lake, open_career, play_week, standing }

with test_tabs

const giving_up = "This gives up the career that you're playing."

test "a career is begun by a number from 1 to 9999, and a reload keeps it" {
  tab = open_tab("/")
  expect standing(tab) == ""
  tab.click("New year")
  tab.click("Career")
  for refused in ["0", "10000"] {
    tab.type("Career number", refused)
    expect tab.is_disabled("Begin")
  }

  tab.type("Career number", "7")
  tab.click("Begin")
  expect tab.has_text(css(".year"), "Gentle year 7") and lake(tab) == "2 2 3 4 7 8 9"
  play_week(tab, runs: "7s 8h 9d")
  tab.reload()
  expect standing(tab) == "Career 7 · Year 1 of 5 · Purse 0"
  expect afloat_at(tab, "high_mill") == "7 8 9"
}

test "a link that names no real career is ignored, and one that names a year too offers the year" {
  for number in ["0", "10000", "seven"] {
    expect open_tab("/?career={number}").count(css("dialog[open]")) == 0
  }

  tab = open_tab("/?career=7&climate=monsoon&year=42")
  expect tab.is_checked("Monsoon") and tab.value("Year") == "42"
}

test "another game warns that it gives up a career once its first week has ended" {
  tab = open_career(7)
  tab.click("New year")
  expect not tab.is_visible(giving_up)
  tab.click("Cancel")
  play_week(tab)
  tab.click("New year")
  expect tab.is_visible(giving_up)
  tab.click("Gentle")
  tab.click("Begin")
  tab.click("New year")
  expect standing(tab) == "" and tab.count(css(".best")) == 0
}

test "a career's link warns of a single year that it would give up" {
  tab = open_tab("/")
  play_week(tab)
  tab.visit("/?career=3")
  expect tab.is_visible("This gives up the year that you're playing.")
}

test "a save from before there were careers opens as its single year, with its bests" {
  tab = open_blank_tab()
  tab.store(
    :local,
    "reservoir",
    `{"climate":"gentle","year":7,"moves":[[{"card":6,"gate":"pairs"},{"card":7,"gate":"pairs"}]],`
      + `"bests":[{"climate":"stormy","stars":2,"power":480}]}`,
  )
  tab.visit("/")
  expect afloat_at(tab, "weir_mill") == "2 2" and standing(tab) == ""
  expect tab.count(css(".lost-save")) == 0
  tab.click("New year")
  expect tab.texts(css(".best")) == ["Best: 2 stars, 480 power"]
}
