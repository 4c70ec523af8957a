import test_tabs { BrowserTab, css, open_tab }
import ./player { logbook, play_week }

with test_tabs

fn play_four_weeks(tab: BrowserTab) {
  play_week(tab, runs: "7s 8h 9d")
  play_week(tab, pairs: "2c 2d", suit: "10h Jh")
  play_week(tab)
  play_week(tab, runs: "2h 3c 4h")
}

test "the logbook has a line for each week that's been played" {
  tab = open_tab("/")
  tab.click("Logbook")
  expect tab.is_visible("Nothing is written here until the first week ends.")
  tab.click("Close")
  play_four_weeks(tab)
  expect logbook(tab)
    == ["1|7|3|0|0|24|", "2|4|4|0|0|28|", "3|1|0|5|0|0|Alderford flooded", "4|4|3|0|2|9|"]
}

test "pressing the Power heading sorts the weeks by it, and pressing it again turns them around" {
  tab = open_tab("/")
  play_four_weeks(tab)
  tab.click("Logbook")
  expect tab.texts(css(".logbook td:nth-child(6)")) == ["24", "28", "0", "9"]
  for weeks in ["3 4 1 2", "2 1 4 3"] {
    tab.click(css(".logbook th button", text: "Power"))
    expect tab.texts(css(".logbook td:first-child")).join(" ") == weeks
  }
}
