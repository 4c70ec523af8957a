// A year's weather: a wet season, and then the dry weeks.
import random { Rng }

// The player can see every week's sky in advance, but not where in its range the rain will fall.
pub table Sky | label: Str | least: Size | most: Size {
  sun         | "Sun"      | 0           | 0
  drizzle     | "Drizzle"  | 1           | 2
  showers     | "Showers"  | 2           | 4
  downpour    | "Downpour" | 4           | 5
  storm       | "Storm"    | 5           | 7
}

// After the last dry week the dam stays shut, while what's left in the rivers runs off to the sea.
pub table Season | label: Str   | mill_rate: Int {
  wet            | "Wet season" | 1
  dry            | "Dry weeks"  | 2
  runoff         | "Runoff"     | 1
}

pub table Climate | label: Str | power_goal: Int {
  gentle          | "Gentle"   | 340
  stormy          | "Stormy"   | 470
  monsoon         | "Monsoon"  | 550
}

pub const last_year = 9999

// A year's number is the seed for its weather and its cards.
pub type YearNumber = Int where 1 <= it <= last_year, "Choose a year from 1 to 9999."

pub data Week { season: Season, sky: Sky, rain: Size } where sky.least <= rain <= sky.most

// The wet season's skies come in a different order each year, apart from the first two.
fn wet_skies(climate: Climate) -> List<Sky> {
  match climate {
    :gentle => [:drizzle, :showers, :showers, :downpour, :downpour]
    :stormy => [:drizzle, :showers, :showers, :downpour, :downpour, :storm, :storm]
    :monsoon => [:showers, :showers, :downpour, :downpour, :downpour, :storm, :storm, :storm]
  }
}

fn dry_skies(climate: Climate) -> List<Sky> {
  match climate {
    :gentle => [:drizzle, :drizzle, :sun, :sun]
    :stormy => [:drizzle, :sun, :drizzle, :sun, :sun]
    :monsoon => [:drizzle, :sun, :sun, :sun, :sun, :sun]
  }
}

pub fn draw_year(climate: Climate, edit rng: Rng) -> List<Week> {
  var shuffled = wet_skies(climate)
  rng.shuffle(edit shuffled)

  // The first week's storm deals the opening hand, and a mild week follows it.
  var weeks = List<Week>()
  for sky in [Sky.storm, Sky.showers] + shuffled { weeks.push(draw_week(:wet, sky, edit rng)) }
  for sky in dry_skies(climate) { weeks.push(draw_week(:dry, sky, edit rng)) }
  weeks
}

fn draw_week(season: Season, sky: Sky, edit rng: Rng) -> Week {
  Week { season, sky, rain: sky.least + rng.below(sky.most - sky.least + 1) }
}
