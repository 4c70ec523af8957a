import test_tabs { open_tab }
import ./player { logbook, play_week }

with test_tabs

test "the logbook has a line for each week that's been played" {
  tab = open_tab("/")
  tab.click("Logbook")
  expect tab.is_visible("Nothing is written here until the first week ends.")
  tab.click("Close")
  play_week(tab, runs: "7s 8h 9d")
  play_week(tab, pairs: "2c 2d", suit: "10h Jh")
  play_week(tab)
  play_week(tab, runs: "2h 3c 4h")
  expect logbook(tab)
    == ["1|7|3|0|0|24|", "2|4|4|0|0|28|", "3|1|0|5|0|0|Alderford flooded", "4|4|3|0|2|9|"]
}
