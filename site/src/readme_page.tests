// The example in README.md, step by step.
import test_tabs { open_tab }
import ./player { answer, hearts, lake, load, power, previewed_at, prompt, warnings, week }

with test_tabs

test "the first three weeks go as the README shows" {
  tab = open_tab("/")
  tab.click("Take the dam")
  expect lake(tab) == "2 2 3 4 7 8 9"
  load(tab, "Runs", "7s 8h 9d")
  expect previewed_at(tab, "alderford") == "0 0 3 0 0"
  expect previewed_at(tab, "saltmouth") == "0 0 0 0 3"
  answer(tab, "Release 3 cards")
  expect prompt(tab) == "The mills made 24. Rain dealt 4 cards."

  expect lake(tab) == "2 2 2 3 4 5 10 J"
  load(tab, "Pairs", "2c 2d")
  expect warnings(tab) == ["Alderford floods in week 3."]
  tab.click("Take back from Pairs")
  load(tab, "Runs", "2h 3c 4h 5s")
  expect warnings(tab) == ["No overflow next week, and no flood in sight."]
  answer(tab, "Release 4 cards")
  expect prompt(tab) == "The mills made 38. Rain dealt 1 card."

  expect lake(tab) == "A 2 2 10 J"
  answer(tab, "Wait a week")
  expect prompt(tab) == "The mills made 14. Rain dealt 4 cards."
  expect (week(tab), hearts(tab), power(tab)) == ("4 of 11", "3 of 3 hearts", "76")
}
