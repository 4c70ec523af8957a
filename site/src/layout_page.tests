import test_tabs { css, open_blank_tab, open_tab }
import ./player { afloat_at, load, play_week }

with test_tabs

test "the longest year fits the width of any screen" {
  tab = open_tab("/?climate=monsoon&year=42")
  tab.click("Begin")
  for width in [340, 390, 768, 900, 1280] {
    tab.resize(width, 800)
    expect not tab.overflows_horizontally(css("html"))
  }
}

test "the map turns with the window, and keeps its cards" {
  tab = open_tab("/")
  tab.resize(1280, 800)
  play_week(tab, runs: "7s 8h 9d")
  expect tab.attribute(css(".map"), "viewBox") == "0 0 840 480"
  tab.resize(390, 800)
  expect tab.attribute(css(".map"), "viewBox") == "0 0 420 680"
  expect afloat_at(tab, "high_mill") == "7 8 9"
}

test "on a touch screen, a tapped week stays on the map until it's dismissed" {
  tab = open_blank_tab()
  tab.add_touch_screen()
  tab.resize(390, 800)
  tab.visit("/")
  load(tab, "Runs", "7s 8h 9d")
  tab.tap(css(".ahead-2"))
  expect afloat_at(tab, "alderford") == "7 8 9"
  tab.tap("Preview of week 3")
  expect afloat_at(tab, "alderford") == ""
}
