import json
import test_tabs { BoundingBox, BrowserTab, css, open_blank_tab, open_tab, wait }
import ./player {
  afloat_at, amends, build, end_week, load, open_career, open_saved, open_year, play_perfect_year,
  play_week, warnings,
}
import ./rules/advice { advise }
import ./rules/last_heart { offers_amends }
import ./rules/record { advised_career, advised_spring, advised_until, remorseful_career, saves_of }
import ./rules/works { Work, Works }

with test_tabs

test "the longest year fits the width of any screen" {
  tab = open_year(:monsoon, 42)
  for width in [340, 390, 768, 900, 1280] {
    tab.resize(width, 800)
    expect not tab.overflows_horizontally(css("html"))
  }
}

test "the map turns with the window, and keeps its cards" {
  tab = open_tab("/")
  tab.resize(1280, 800)
  play_week(tab, runs: "7s 8h 9d")
  expect tab.attribute(css(".map"), "viewBox") == "0 0 840 480"
  tab.resize(390, 800)
  expect tab.attribute(css(".map"), "viewBox") == "0 0 420 680"
  expect afloat_at(tab, "high_mill") == "7 8 9"
}

test "on a touch screen, a tapped week stays on the map until it's dismissed" {
  tab = open_blank_tab()
  tab.add_touch_screen()
  tab.resize(390, 800)
  tab.visit("/")
  load(tab, "Runs", "7s 8h 9d")
  tab.tap(css(".ahead-2"))
  expect afloat_at(tab, "alderford") == "7 8 9"
  tab.tap("Preview of week 3")
  expect afloat_at(tab, "alderford") == ""
}

test "on a phone, all of the rules can be scrolled to, and none is cut off at the side" {
  tab = open_tab("/?climate=monsoon&year=47")
  tab.resize(390, 800)
  tab.click("Begin")
  tab.click("How to play")
  tab.click("Keys")
  frame = tab.bounding_box(css(".help"))
  expect frame.x >= 0.0 and frame.x + frame.width <= 390.0
  expect frame.y >= 0.0 and frame.y + frame.height <= 800.0
  expect not tab.overflows_horizontally(css(".help"))

  for (end, distance) in [(".help > h2", -5000.0), (".help footer button", 5000.0)] {
    tab.scroll_by(css(".help"), 0.0, distance)
    wait(1s)
    box = tab.bounding_box(css(end))
    expect box.y >= frame.y and box.y + box.height <= frame.y + frame.height
  }
}

test "the preview is between the gates and the map on a phone, and under the map elsewhere" {
  tab = open_tab("/")
  tab.resize(390, 800)
  expect is_directly_under(tab, ".preview", ".dam") and is_directly_under(tab, ".map", ".preview")

  tab.resize(1280, 800)
  map = tab.bounding_box(css(".map"))
  expect tab.bounding_box(css(".preview")).y > map.y + map.height
}

fn is_directly_under(tab: BrowserTab, lower: Str, upper: Str) -> Bool {
  above = tab.bounding_box(css(upper))
  (tab.bounding_box(css(lower)).y - above.y - above.height).abs() < 1.0
}

// The board hides what overflows it, so this asks of the part as well as of the page.
fn fits_width(tab: BrowserTab, part: Str) -> Bool {
  not tab.overflows_horizontally(css("html")) and not tab.overflows_horizontally(css(part))
}

test "winter, the largest lake and a career's ending have nothing cut off at the side" {
  set_time_limit(120s)
  widths = [1280, 900, 340, 390]
  tab = open_saved(advised_career(157, 3))
  for width in widths {
    tab.resize(width, 800)
    expect fits_width(tab, ".winter")
  }

  build(tab, [
    "Raise the dam: First 300",
    "Raise the dam: Second 600",
    "Alderford levee: First 150",
    "Alderford levee: Second 300",
  ])
  for width in widths {
    tab.resize(width, 800)
    wait(1s)
    expect fits_width(tab, ".basin") and fits_width(tab, ".board")
  }

  expect is_directly_under(tab, ".preview", ".dam") and is_directly_under(tab, ".map", ".preview")

  ended = open_saved(advised_career(7, 5))
  for width in widths {
    ended.resize(width, 800)
    expect fits_width(ended, ".career-ending")
  }

  ended.store(:local, "reservoir", json.encode(remorseful_career(7)))
  for width in widths {
    ended.resize(width, 800)
    expect fits_width(ended, ".career-ending")
  }
}

test "on a phone, winter comes into view though the runoff was watched at the foot of the map" {
  set_time_limit(120s)
  tab = open_career(7)
  tab.resize(390, 800)
  play_perfect_year(tab)
  tab.scroll_by(css("html"), 0.0, 5000.0)
  expect tab.bounding_box(css(".lake")).y < 0.0
  wait(10s)
  winter = tab.bounding_box(css(".winter"))
  expect winter.y >= 0.0 and winter.y + winter.height <= 800.0
}

// How far the buttons' panel is below the preview's Power row, with the page not scrolled.
fn room_under_power_row(tab: BrowserTab) -> F64 {
  expect tab.bounding_box(css(".masthead")).y >= 0.0
  week = tab.bounding_box(css(".ahead-0"))
  tab.bounding_box(css(".controls")).y - week.y - week.height
}

test "on a phone, the offer of amends and the whole Power row show without scrolling" {
  tab = open_saved(advised_spring(157, 2))
  tab.resize(390, 800)
  wait(1s)
  offer = tab.bounding_box(amends)
  expect offer.y + offer.height <= 800.0 and room_under_power_row(tab) >= 0.0

  // Nor is the offer under the finger of someone who has been pressing the week's button.
  tab.click(amends)
  expect tab.bounding_box(css("#end-week")).x >= offer.x + offer.width
}

test "the Power row stays clear under the highest dam, with room for a second line of prompt" {
  set_time_limit(120s)
  var record = advised_spring(7, 4, works: Works { dam: 2 }), offers = 0
  tab = open_saved(record)
  tab.resize(390, 800)
  while record.replay().status() == :playing {
    record.end_week(copy record, advise(record.replay()))
    tab.store(:local, "reservoir", json.encode(record))
    if warnings(tab).size > 1 { continue }
    expect room_under_power_row(tab) >= 20.0
    offers += Int(tab.is_visible(amends))
  }

  expect offers > 0
}

test "the three buttons keep to one row on any screen" {
  tab = open_saved(advised_spring(157, 2))
  load(tab, "Runs", "Jd Qd Kh")
  for width in [1280, 900, 390, 340] {
    tab.resize(width, 800)
    expect fits_width(tab, ".buttons") and tab.bounding_box(css(".buttons")).height < 43.0
  }
}

test "on a laptop, each of winter's rows keeps its prices near its name" {
  tab = open_saved(advised_career(7, 1))
  for width in [1280, 1440, 1920] {
    tab.resize(width, 900)
    for work in Work.all {
      name = tab.bounding_box(css(".work-{work.name} p"))
      price = tab.bounding_box(css(".work-{work.name} .offer", text: "First {work.prices[0]}"))
      expect price.x - name.x < 280.0
      expect (price.y + price.height / 2.0 - name.y - name.height / 2.0).abs() < 1.0
    }
  }
}

// Where "Suggest" and the week's button are.
fn habitual_spots(tab: BrowserTab) -> List<BoundingBox> {
  [tab.bounding_box("Suggest"), tab.bounding_box(css("#end-week"))]
}

test "amends don't appear where the last week's buttons were, or move them" {
  set_time_limit(120s)
  for width in [390, 1366] {
    tab = open_saved(advised_until(advised_spring(157, 1), 13))
    tab.resize(width, 800)
    wait(1s)
    spots = habitual_spots(tab)
    expect not tab.is_visible(amends)
    end_week(tab)
    expect spots.all(spot => not spot.overlaps(tab.bounding_box(amends)))
    expect habitual_spots(tab) == spots
    tab.click(amends)
    expect habitual_spots(tab) == spots and not tab.is_visible(amends)
    tab.close()
  }
}

test "all through a career, the two buttons keep their places and the offer keeps clear of them" {
  set_time_limit(120s)
  saves = saves_of(remorseful_career(7)).filter(save => save.replay().status() == :playing)
  for width in [340, 390, 900, 1366] {
    tab = open_saved(saves[0])
    tab.resize(width, 800)
    wait(1s)
    spots = habitual_spots(tab)
    var offers = 0
    for index, save in saves {
      is_change =
        index > 0 and offers_amends(save.replay()) != offers_amends(saves[index - 1].replay())
      if not is_change and save.replay().week() > 0 { continue }
      tab.store(:local, "reservoir", json.encode(save))

      // A laptop's panel grows downward if it has many warnings, so this goes by columns.
      for button, spot in habitual_spots(tab) {
        expect spot
          == BoundingBox { ..spots[button], y: if width < 900 { spots[button].y } else { spot.y } }
      }

      if not tab.is_visible(amends) { continue }
      offer = tab.bounding_box(amends)
      expect spots.all(spot => not offer.overlaps(BoundingBox { ..spot, y: offer.y }))
      offers += 1
    }

    expect offers >= 4
    tab.close()
  }
}

test "on a laptop, the buttons stay put when a lost year's warning takes the place of the offer" {
  tab = open_saved(advised_until(advised_spring(40, 1), 11))
  tab.resize(1366, 800)
  tab.click("Suggest")
  wait(1s)
  spots = habitual_spots(tab)
  expect tab.is_visible(amends)
  end_week(tab)
  expect warnings(tab).size == 3 and not tab.is_visible(amends)
  expect habitual_spots(tab) == spots
}

test "the preview's runoff headings keep to their own columns on any screen" {
  tab = open_saved(advised_until(advised_spring(157, 1), 14))
  for width in [340, 390, 899, 900, 1000, 1366] {
    tab.resize(width, 800)
    expect not tab.overflows_horizontally(css(".preview .title"))
  }
}
