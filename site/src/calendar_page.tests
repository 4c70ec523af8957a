import json
import random
import test_tabs { css, open_tab }
import ./player {
  answer, end_week, hearts, load, logbook, open_before_fatal_pairs, open_year, week,
}
import ./rules/record { Record }
import ./rules/variety { choose_plan }
import ./rules/weather { Climate }

with test_tabs

test "the calendar gives a range for each coming week, and the count once the rain has fallen" {
  tab = open_tab("/")
  expect tab.texts(css(".season-wet .rain"))[..2] == ["7", "2–4"]
  expect tab.count(css(".calendar .season-wet li")) == 7
  expect tab.texts(css(".season-dry .rain")) == ["1–2", "1–2", "0", "0"]
  end_week(tab)
  expect tab.texts(css(".season-wet .rain"))[..2] == ["7", "4"]
  expect tab.texts(css("[aria-current] .week")) == ["2"]
}

test "the rules name each of the calendar's skies, for a player who can't point at them" {
  tab = open_tab("/")
  tab.press_in("How to play", "enter")
  expect tab.texts(css(".skies li"))
    == ["Sun 0", "Drizzle 1–2", "Showers 2–4", "Downpour 4–5", "Storm 5–7"]
}

test "the lake marks the room that the coming rain needs" {
  tab = open_tab("/")
  expect tab.has_text(css(".forecast"), "Showers, 2–4 cards")
  expect (tab.count(css(".raindrop")), tab.count(css(".raindrop.certain"))) == (4, 2)
  expect tab.count(css(".spilled")) == 0
}

test "the scoreboard and the census follow a flood" {
  tab = open_tab("/")
  load(tab, "Runs", "7s 8h 9d")
  end_week(tab)
  expect tab.texts(css(".census li")) == ["Deck 41", "Lake 8", "Rivers 3", "Sea 0"]
  load(tab, "Pairs", "2c 2d")
  end_week(tab)
  expect hearts(tab) == "3 of 3 hearts"
  end_week(tab)
  expect hearts(tab) == "2 of 3 hearts"
  expect tab.count(css(".hearts .lost")) == 1 and tab.texts(css(".harmed .week")) == ["3"]

  // The run earned 24 at each of two mills, and the pair earned 4 at one.
  expect tab.texts(css(".scoreboard .power")) == ["52 · goal 340"]
  expect week(tab) == "4 of 11"
}

test "every tooltip is on a button, or says what the rules also do" {
  for climate in Climate.all {
    tab = open_year(climate, 1)
    tab.press_in("How to play", "enter")
    weeks = tab.count(css(".calendar li"))
    expect tab.count(css("[data-tip]:not(button)")) == weeks
    for week in 1..=weeks {
      tip = tab.attribute(css(`[data-tip^="Week ` + "{week}:" + `"]`), "data-tip") else ""
      expect tab.has_text(css(".help"), tip.replace("Week {week}: ", ""))
    }
  }
}

test "a screen reader hears each week's sky and its rain" {
  tab = open_tab("/")
  end_week(tab)
  load(tab, "Pairs", "2c 2d")
  end_week(tab)
  labels = [2, 3, 4].map(week => tab.name_of(css(".season-wet li:nth-child({week})")))
  expect labels
    == ["Week 2: Showers, 4 cards", "Week 3: Drizzle, 1 card", "Week 4: Downpour, 4–5 cards"]
}

test "a dismissed keeper is shown the week that took the last heart" {
  tab = open_before_fatal_pairs()
  end_week(tab)
  answer(tab, "Lose the year")
  for _ in 0..2 { end_week(tab) }
  expect tab.is_visible("The valley has had enough") and logbook(tab).size == 5
  expect week(tab) == "5 of 14"
  expect tab.texts(css("[aria-current] .week")) == ["5"]
}

fn finished_year(climate: Climate, year: Int) -> Record {
  var record = Record { climate, year }, rng = random.new(year)
  while not record.replay().is_over() {
    record.end_week(copy record, choose_plan(record.replay(), edit rng))
  }

  record
}

test "however a year ends, the page shows the week in which it did" {
  set_time_limit(120s)
  tab = open_tab("/")
  var endings = Set<Text>()
  for climate in Climate.all {
    // Year 54 has a dismissal during the runoff, which is rare.
    for year in [1, 2, 3, 4, 5, 6, 7, 8, 9, 10, 54] {
      record = finished_year(climate, year)
      tab.store(:local, "reservoir", json.encode(record))

      // A week's rain is what overflows the lake, and its release comes after that.
      game = record.replay()
      (ended_in, last) = (record.moves.size + Int(game.status() == :overflowed), game.week_count())
      expect week(tab) == "{min(ended_in, last)} of {last}"
      expect tab.texts(css("[aria-current] .week")).join(" ")
        == if ended_in <= last { "{ended_in}" } else { "" }
      expect tab.count(css(".calendar .past")) == min(ended_in - 1, last)
      expect tab.count(css(".lake .sky-{game.sky_in(ended_in - 1).name}")) == 1

      when = if ended_in < last { "early" } else if ended_in == last { "last" } else { "runoff" }
      endings.add("{game.status().name} {when}")
    }
  }

  for ending in [
    "dismissed early", "dismissed last", "dismissed runoff", "overflowed early", "survived runoff",
  ] {
    expect endings.has(ending)
  }
}
