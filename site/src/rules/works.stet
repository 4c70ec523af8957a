// What a keeper can build, and how it changes the valley.
import json { Json }
import ./valley { Mill, Town }

const bare_capacity = 12

// The prices are those of the first and the second.
pub table Work    | label: Str        | effect: Str                               | prices: List<Int> {
  dam             | "Raise the dam"   | "The lake holds 1 more"                   | [300, 600]
  alderford_levee | "Alderford levee" | "Its limit is 1 higher"                   | [150, 300]
  saltmouth_levee | "Saltmouth levee" | "Its limit is 1 higher"                   | [250, 500]
  marsh_mill      | "Marsh Mill"      | "Earns on Suit cards as they're released" | [150]
}

// There's no third of anything.
pub type Level = Int where 0 <= it <= 2

// All that's been built. A single year has none.
pub data Works {
  dam: Level = 0,
  alderford_levee: Level = 0,
  saltmouth_levee: Level = 0,
  has_marsh_mill: Bool = false,
}

pub Works is Json

// How many cards the lake holds.
pub fn Works.capacity(self) -> Int { bare_capacity + @dam }

pub fn Works.levees_at(self, town: Town) -> Level {
  match town {
    :alderford => @alderford_levee
    :saltmouth => @saltmouth_levee
  }
}

// How many cards can arrive at a town in one week.
pub fn Works.limit(self, town: Town) -> Int {
  claim result == if town == :alderford { 4 + @alderford_levee } else { 5 + @saltmouth_levee }

  town.bare_limit + @levees_at(town)
}

pub fn Works.has_mill(self, mill: Mill) -> Bool { mill != :marsh or @has_marsh_mill }

pub fn Works.level(self, work: Work) -> Level {
  match work {
    :dam => @dam
    :alderford_levee => @alderford_levee
    :saltmouth_levee => @saltmouth_levee
    :marsh_mill => Int(@has_marsh_mill)
  }
}

pub fn Works.with_level(self, work: Work, level: Level) -> Works {
  require level <= work.prices.size
  claim every other: Work {
    result.level(other) == if other == work { level } else { @level(other) }
  }

  match work {
    :dam => Works { ..self, dam: level }
    :alderford_levee => Works { ..self, alderford_levee: level }
    :saltmouth_levee => Works { ..self, saltmouth_levee: level }
    :marsh_mill => Works { ..self, has_marsh_mill: level == 1 }
  }
}

pub fn Works.price(self) -> Int {
  // The numbers are the README's, written out so that a slip in the table of works is caught.
  claim result
    == 300 * Int(@dam >= 1)
      + 600 * Int(@dam == 2)
      + 150 * Int(@alderford_levee >= 1)
      + 300 * Int(@alderford_levee == 2)
      + 250 * Int(@saltmouth_levee >= 1)
      + 500 * Int(@saltmouth_levee == 2)
      + 150 * Int(@has_marsh_mill)

  Work.all.sum(work => work.prices[..@level(work)].sum())
}
