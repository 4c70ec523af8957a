import test_tabs { BrowserTab, css, open_blank_tab, open_tab, wait }
import ./player { afloat_at, load, play_week }

with test_tabs

test "the longest year fits the width of any screen" {
  tab = open_tab("/?climate=monsoon&year=42")
  tab.click("Begin")
  for width in [340, 390, 768, 900, 1280] {
    tab.resize(width, 800)
    expect not tab.overflows_horizontally(css("html"))
  }
}

test "the map turns with the window, and keeps its cards" {
  tab = open_tab("/")
  tab.resize(1280, 800)
  play_week(tab, runs: "7s 8h 9d")
  expect tab.attribute(css(".map"), "viewBox") == "0 0 840 480"
  tab.resize(390, 800)
  expect tab.attribute(css(".map"), "viewBox") == "0 0 420 680"
  expect afloat_at(tab, "high_mill") == "7 8 9"
}

test "on a touch screen, a tapped week stays on the map until it's dismissed" {
  tab = open_blank_tab()
  tab.add_touch_screen()
  tab.resize(390, 800)
  tab.visit("/")
  load(tab, "Runs", "7s 8h 9d")
  tab.tap(css(".ahead-2"))
  expect afloat_at(tab, "alderford") == "7 8 9"
  tab.tap("Preview of week 3")
  expect afloat_at(tab, "alderford") == ""
}

test "on a phone, all of the rules can be scrolled to, and none is cut off at the side" {
  tab = open_tab("/?climate=monsoon&year=47")
  tab.resize(390, 800)
  tab.click("Begin")
  tab.click("How to play")
  tab.click("Keys")
  frame = tab.bounding_box(css(".help"))
  expect frame.x >= 0.0 and frame.x + frame.width <= 390.0
  expect frame.y >= 0.0 and frame.y + frame.height <= 800.0
  expect not tab.overflows_horizontally(css(".help"))

  for (end, distance) in [(".help > h2", -5000.0), (".help footer button", 5000.0)] {
    tab.scroll_by(css(".help"), 0.0, distance)
    wait(1s)
    box = tab.bounding_box(css(end))
    expect box.y >= frame.y and box.y + box.height <= frame.y + frame.height
  }
}

test "the preview is between the gates and the map on a phone, and under the map elsewhere" {
  tab = open_tab("/")
  tab.resize(390, 800)
  expect is_directly_under(tab, ".preview", ".dam") and is_directly_under(tab, ".map", ".preview")

  tab.resize(1280, 800)
  map = tab.bounding_box(css(".map"))
  expect tab.bounding_box(css(".preview")).y > map.y + map.height
}

fn is_directly_under(tab: BrowserTab, lower: Str, upper: Str) -> Bool {
  above = tab.bounding_box(css(upper))
  (tab.bounding_box(css(lower)).y - above.y - above.height).abs() < 1.0
}
