// What a keeper can build, and how it changes the valley.
import ./valley { Mill, Town }

const bare_capacity = 12

// There's no third of anything.
pub type Level = Int where 0 <= it <= 2

// All that's been built. A single year has none.
pub data Works {
  dam: Level = 0,
  alderford_levee: Level = 0,
  saltmouth_levee: Level = 0,
  has_marsh_mill: Bool = false,
}

// How many cards the lake holds.
pub fn Works.capacity(self) -> Int { bare_capacity + @dam }

pub fn Works.levees_at(self, town: Town) -> Level {
  match town {
    :alderford => @alderford_levee
    :saltmouth => @saltmouth_levee
  }
}

// How many cards can arrive at a town in one week.
pub fn Works.limit(self, town: Town) -> Int {
  claim result == if town == :alderford { 4 + @alderford_levee } else { 5 + @saltmouth_levee }

  town.bare_limit + @levees_at(town)
}

pub fn Works.has_mill(self, mill: Mill) -> Bool { mill != :marsh or @has_marsh_mill }
