// What to do next, and the button that ends the week.
import icons { Icon }
import ../rules/career { amends_price }
import ../rules/dangers { dangers }
import ../rules/game { Game }
import ../rules/last_heart { offers_amends }
import ../session { Reply }
import ./wording { harms, warn_of }

fn explain(reply: Reply) -> Text {
  match reply {
    :nothing_picked => "First pick some cards in the lake."
    :does_not_fit(gate) => "The {gate.label} gate takes {gate.rule}."
    :still_picked => "Put the picked cards in a gate, or unpick them."
    :suggested if @released == 0 => "The old keeper would leave the gates shut this week."
    :suggested => "The old keeper would release these. You may do better."
    :made_amends => "You made amends, and have a heart back."
  }
}

// What happened when the last week ended.
fn recap(game: Game) -> Text {
  outcome = game.latest()
  var sentences = harms(outcome).map(harm => "{harm}!")
  if outcome.power() > 0 { sentences.push("The mills made {outcome.power()}.") }
  rain = game.rain_in(game.week()) else panic("only a game that goes on has a recap")
  sentences.push(
    if rain == 0 { "No rain fell." } else { "Rain dealt {rain.with_noun("card", "cards")}." }
  )
  sentences.join(" ")
}

live warnings = dangers(session.game, session.plan)
live is_beyond_saving = last_heart.is_beyond_saving(session.game)

live prompt = if not session.is_playing {
  "The year is over, and the last water is running off to the sea."
} else if session.reply is some(reply) {
  explain(reply)
} else if not session.picked.is_empty() {
  "A gate lights up when your cards fit it."
} else if @released > 0 {
  "Check the preview, and release when you're ready."
} else if session.game.week() > 0 {
  recap(session.game)
} else {
  "Pick cards in the lake, and then a gate."
}

live released = session.plan.gates.size

pub view Controls() {
  <section class="panel controls" aria-label="This week">
    <p class="prompt" role="status" class.reply={session.reply is not none}>{@prompt}</p>
    <ul class="warnings" aria-live="polite">
      if @is_beyond_saving {
        <li class="lost"><Icon name={icons.heart_crack}/>"This year can't be saved."</li>
      }
      for position, danger in @warnings key position {
        <li class.thirst={danger is :thirst(_, _)}>
          <Icon name={icons.triangle_alert}/>{warn_of(danger)}
        </li>
      }
      if @warnings.is_empty() and not @is_beyond_saving and session.is_playing {
        <li class="safe">
          <Icon name={icons.circle_check}/>"No overflow next week, and no flood in sight."
        </li>
      }
    </ul>
    // Amends can't be taken back, so a career keeps a place for them that no other button uses.
    <div class="buttons" class.career={session.career is not none}>
      if offers_amends(session.game) {
        <button id="make-amends" on.click={session.make_amends()}>
          "Make amends"
          <small>" for " <b>"{amends_price}"</b></small>
        </button>
      }
      <button id="suggest" disabled={not session.is_playing} on.click={session.suggest()}>
        <Icon name={icons.lightbulb}/>
        "Suggest"
      </button>
      <button
        id="end-week"
        class="primary"
        disabled={not session.is_playing}
        on.click={session.end_week()}
      >
        if @released == 0 { "Wait a week" } else { "Release {@released} cards" }
      </button>
    </div>
  </section>
}
