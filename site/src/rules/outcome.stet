// What one week's water does to the towns and the mills. The preview and the real week both use
// this.
import ./gates { Gate }
import ./valley { Mill, Town, first_reach }
import ./water { Water }
import ./weather { Season }
import ./works { Works }

// `water` is as it stands after the week's flow, so whatever is in a reach has just arrived there.
pub data Outcome { season: Season, water: Water, works: Works }

pub fn Outcome.released(self) -> Int {
  Gate.all.sum(gate => @water.count_in(:river(first_reach(gate))))
}

pub fn Outcome.arriving(self, town: Town) -> Int { @water.count_in(:river(town.reach)) }

pub fn Outcome.floods(self, town: Town) -> Bool { @arriving(town) > @works.limit(town) }

pub fn Outcome.need(self, town: Town) -> Int {
  if @season == :dry { town.need } else { 0 }
}

pub fn Outcome.parches(self, town: Town) -> Bool { @arriving(town) < @need(town) }

// How many hearts the week costs.
pub fn Outcome.harm(self) -> Int {
  // The numbers are the README's, written out so that a slip in the table of towns is caught.
  claim result
    == Int(@water.count_in(:river(:alderford)) > 4 + @works.alderford_levee)
      + Int(@water.count_in(:river(:saltmouth)) > 5 + @works.saltmouth_levee)
      + Int(@season == :dry and @water.count_in(:river(:alderford)) < 2)

  Town.all.count(town => @floods(town)) + Town.all.count(town => @parches(town))
}

// A mill earns the ranks of the cards that arrive at it.
pub fn Outcome.power_at(self, mill: Mill) -> Int {
  if not @works.has_mill(mill) { return 0 }
  @water.cards_in(:river(mill.reach)).sum(card => card.rank()) * @season.mill_rate
}

pub fn Outcome.power(self) -> Int { Mill.all.sum(mill => @power_at(mill)) }
