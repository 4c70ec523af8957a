// Sentences about a week that's been played.
import ../rules/game { Game }
import ../rules/outcome { Outcome }
import ../rules/valley { Town }

pub fn harms(outcome: Outcome) -> List<Text> {
  floods = Town.all.filter(town => outcome.floods(town)).map(town => "{town.label} flooded")
  thirsts = Town.all.filter(town => outcome.parches(town)).map(town => "{town.label} went thirsty")
  floods + thirsts
}

// What happened when the last week ended.
pub fn recap(game: Game) -> Text {
  outcome = game.latest()
  var sentences = harms(outcome).map(harm => "{harm}!")
  if outcome.power() > 0 { sentences.push("The mills made {outcome.power()}.") }
  rain = game.rain_in(game.week()) else panic("only a game that goes on has a recap")
  sentences.push(
    if rain == 0 { "No rain fell." } else { "Rain dealt {rain.with_noun("card", "cards")}." }
  )
  sentences.join(" ")
}
