// What the page says of a year that can't be saved, and of the release that would leave it so.
import test_tabs { BrowserTab, css, wait }
import ./player {
  accounts, amends, answer, end_week, follow_suggestions, hearts, lake, load, open_saved, play_week,
  power, prompt, question, standing, waiting_at, warnings, week,
}
import ./rules/record { Record, advised_spring, advised_until }

with test_tabs

const loss = "Give up your last heart? The year will be lost. "

const too_few =
  "You're keeping too few pairs and runs to reach Alderford in time for the dry weeks."

fn is_told(tab: BrowserTab) -> Bool { warnings(tab).first() == "This year can't be saved." }

fn wait_unasked(tab: BrowserTab) {
  end_week(tab)
  expect question(tab) == ""
}

// Week 12 of a career's second year is the first with no rain to come.
fn twelfth_week(career: Int) -> Record { advised_until(advised_spring(career, 1), 12) }

fn open_monsoon() -> BrowserTab {
  open_saved(advised_until(Record { climate: :monsoon, year: 12 }, 12))
}

test "amends aren't urged on a keeper whose cards can't save the year" {
  tab = open_saved(advised_until(advised_spring(40, 1), 11))
  expect not is_told(tab) and tab.is_visible(amends)
  tab.click("Suggest")
  wait_unasked(tab)
  expect (hearts(tab), lake(tab)) == ("1 of 3 hearts", "A 3 5 7 9 10 Q K")
  for _ in 0..2 {
    expect is_told(tab) and not tab.is_visible(amends)
    wait_unasked(tab)
  }

  expect tab.is_visible("Your career ends with 1 year survived, 3 stars and a purse of 378.")
}

test "a save that has amends in a lost year opens with them made, and with the warning" {
  var record = twelfth_week(40)
  if edit record.career is some(saved) { saved.steps.push(:amends) }
  tab = open_saved(record)
  expect (week(tab), hearts(tab)) == ("12 of 14", "2 of 3 hearts") and is_told(tab)
  expect standing(tab).ends_with("Purse 178")
}

test "a release that keeps too little for the dry weeks is asked about, and one that doesn't isn't" {
  set_time_limit(120s)
  tab = open_monsoon()
  expect (hearts(tab), lake(tab)) == ("2 of 3 hearts", "A 2 3 4 5 5 Q")
  for (gate, cards, ranks, certain) in [
    ("Runs", "3h 4h 5h", "3 4 5", ""),
    ("Pairs", "5h 5d", "5 5", " No later release could prevent this: Alderford floods in week 13."),
  ] {
    load(tab, gate, cards)
    end_week(tab)
    expect question(tab)
      == "{loss}You have 2 hearts left, and no rain is to come. {too_few}{certain}"
    answer(tab, "Go back")
    expect week(tab) == "12 of 16" and waiting_at(tab, gate.lower_ascii()) == ranks
    tab.reload()
  }

  for runs in ["", "2d 3h 4h"] {
    other = open_monsoon()
    play_week(other, runs: runs)
    expect question(other) == "" and week(other) == "13 of 16"
    other.close()
  }

  advised = open_monsoon()
  follow_suggestions(advised)
  expect advised.is_visible("The dam held")
  expect (hearts(advised), power(advised)) == ("1 of 3 hearts", "669")
}

test "a year that's been given up says so each week, even after a reload, and asks no more" {
  set_time_limit(120s)
  tab = open_monsoon()
  play_week(tab, runs: "3h 4h 5h")
  answer(tab, "Lose the year")
  for number in 13..=16 {
    expect week(tab) == "{number} of 16" and is_told(tab) and tab.count(css(".warnings .safe")) == 0
    tab.reload()
    expect is_told(tab)
    wait_unasked(tab)
  }

  expect tab.is_visible("The valley has had enough")
    and (week(tab), power(tab)) == ("16 of 16", "661")
}

test "a year that's given up in its last week says so in the runoff, ahead of the floods" {
  tab = open_saved(advised_until(Record { climate: :gentle, year: 7 }, 7))
  for pairs in ["2s 2c", "3h 3d", "", "", "4s 4c 6s 6d Kc Kd"] { play_week(tab, pairs: pairs) }
  answer(tab, "Lose the year")
  for _ in 0..2 {
    expect prompt(tab).contains("running off")
    expect warnings(tab) == [
      "This year can't be saved.",
      "Alderford floods in week 12.",
      "Saltmouth floods in week 14.",
    ]
    tab.reload()
  }

  wait(10s)
  expect tab.is_visible("The valley has had enough")
  expect tab.is_visible("You made 244 power, with 1 flood and 2 thirsty weeks.")
}

test "amends aren't sold once a year has been given up, though there's rain to come" {
  set_time_limit(120s)
  tab = open_saved(advised_until(advised_spring(157, 2), 4))
  expect hearts(tab) == "2 of 3 hearts" and standing(tab).ends_with("Purse 890")
  play_week(tab, runs: "Ah 2s 3c 4h 5c 6d")
  expect question(tab)
    .contains("unless you make amends in time, for 200. Even that may not be enough.")
  answer(tab, "Go back")
  play_week(tab, suit: "3d 8d Kd")
  answer(tab, "Lose the year")
  expect week(tab) == "5 of 14" and is_told(tab) and not tab.is_visible(amends)
  follow_suggestions(tab)
  expect tab.is_visible("Your career ends with 2 years survived, 5 stars and a purse of 890.")
}

test "with no rain to come, amends are held out only with the release that they can make good" {
  set_time_limit(120s)
  tab = open_saved(twelfth_week(33))
  expect (hearts(tab), lake(tab)) == ("1 of 3 hearts", "4 6 7 8 10 J K")
  expect standing(tab).ends_with("Purse 381")
  end_week(tab)
  expect question(tab)
    == "{loss}You have 1 heart left, and no rain is to come. {too_few} "
      + "No later release could prevent this: Alderford has no water coming for week 13."

  answer(tab, "Go back")
  play_week(tab, runs: "6d 7d 8h")
  expect question(tab)
    == "Risk your last heart? The year will be lost unless you make amends in time, for 200. You have "
      + "1 heart left, and no later release could prevent this: "
      + "Alderford has no water coming for week 13."

  answer(tab, "Risk it")
  tab.click(amends)
  for _ in 0..2 { wait_unasked(tab) }
  wait(10s)
  expect (hearts(tab), power(tab)) == ("1 of 3 hearts", "488")
  expect accounts(tab) == ["669", "669"]
}

test "after amends, the release that would waste them is asked about" {
  tab = open_saved(twelfth_week(33))
  tab.click(amends)
  end_week(tab)
  expect question(tab).starts_with(loss) and not question(tab).contains("amends")
  answer(tab, "Go back")
  play_week(tab, runs: "6d 7d 8h")
  expect question(tab) == "" and week(tab) == "13 of 14"
}
