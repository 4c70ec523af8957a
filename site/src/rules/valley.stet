// The rivers below the dam. Cards move down one reach each week.
//
//   Pairs   Weir Mill ----------------\
//   Runs    High Mill --- Low Mill --- Alderford --- meadow --- Saltmouth --- the sea
//   Suit    marsh ------- reeds -------------------------------/
import ./gates { Gate }

pub table Reach | label: Str {
  weir_mill     | "Weir Mill"
  high_mill     | "High Mill"
  low_mill      | "Low Mill"
  marsh         | "the marsh"
  reeds         | "the reeds"
  alderford     | "Alderford"
  meadow        | "the meadow"
  saltmouth     | "Saltmouth"
}

// Where a card can be.
pub type Place = deck | lake | river(Reach) | sea

pub table first_reach(gate: Gate) -> Reach {
  :pairs => :weir_mill
  :runs  => :high_mill
  :suit  => :marsh
}

// Where a card will be a week later, if it's neither released nor rained.
pub fn downstream(place: Place) -> Place {
  match place {
    :deck | :lake | :sea => place
    :river(:high_mill) => :river(:low_mill)
    :river(:weir_mill) | :river(:low_mill) => :river(:alderford)
    :river(:alderford) => :river(:meadow)
    :river(:marsh) => :river(:reeds)
    :river(:meadow) | :river(:reeds) => :river(:saltmouth)
    :river(:saltmouth) => :sea
  }
}

// A town stands at each place where two channels meet. Its bare limit is how many cards can arrive
// there in one week with no levee, and its need is how many have to in a dry one.
pub table Town | label: Str  | reach: Reach | bare_limit: Int | need: Int {
  alderford    | "Alderford" | :alderford   | 4               | 2
  saltmouth    | "Saltmouth" | :saltmouth   | 5               | 0
}

// Marsh Mill stands only once it's been built.
pub table Mill | label: Str   | reach: Reach {
  weir         | "Weir Mill"  | :weir_mill
  high         | "High Mill"  | :high_mill
  low          | "Low Mill"   | :low_mill
  marsh        | "Marsh Mill" | :marsh
}

// The most weeks that a card can spend in the rivers.
pub const longest_journey = 5
