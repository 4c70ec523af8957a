// The three stars, as the rules promise them and as a year's ending awards them.
import ../rules/game { Game }

pub type Star = survival | no_harm | power

pub fn Star.label(self, game: Game) -> Text {
  match self {
    :survival => "Survive the year"
    :no_harm => "Harm no town"
    :power => "Make {game.climate.power_goal} power"
  }
}

pub fn Star.is_won(self, game: Game) -> Bool {
  match self {
    :survival => game.status() == :survived
    :no_harm => game.has_harmed_nobody()
    :power => game.has_met_goal()
  }
}
