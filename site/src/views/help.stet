// The rules, for players.
import icons { Icon }
import widgets/dialog
import widgets/shortcuts
import ../commands
import ../rules/cards { Card, Suit, card_of }
import ../rules/career { amends_price }
import ../rules/game { Game }
import ../rules/gates { Gate }
import ../rules/valley { Town }
import ../rules/weather { Sky }
import ../rules/works { Work }
import ../session
import ./faces { Strip }
import ./skies { SkyIcon, rain_range }
import ./stars { Star }

pub table example(gate: Gate) -> List<Card> {
  :pairs => [card_of(8, :spades), card_of(8, :hearts)]
  :runs  => [card_of(4, :clubs), card_of(5, :hearts), card_of(6, :spades)]
  :suit  => [card_of(2, :diamonds), card_of(7, :diamonds), card_of(13, :diamonds)]
}

table journey(gate: Gate, has_marsh_mill: Bool) -> Str {
  :pairs | _     => "Turns one mill, and reaches Alderford next week."
  :runs  | _     => "Turns two mills, and reaches Alderford in two weeks."
  :suit  | false => "Turns no mill, misses Alderford, and reaches Saltmouth in two weeks."
  :suit  | true  => "Turns one mill, misses Alderford, and reaches Saltmouth in two weeks."
}

// A newcomer's first words. They go as soon as there's something to see on the map.
pub view Welcome(on.ask_for_help) {
  var is_dismissed = not session.is_first_visit

  task leave {
    run while session.plan.gates.size > 0 or session.game.week() > 0

    @is_dismissed = true
  }

  if not @is_dismissed {
    <aside class="welcome" aria-label="Welcome">
      <h2>"Your hand is the lake."</h2>
      <p>
        "Rain deals you cards, and the only way out is through the three gates. Get through the wet "
        "season without overflowing or flooding a town, and save enough for the dry weeks."
      </p>
      <div class="row">
        <button class="primary" on.click={@is_dismissed = true}>"Take the dam"</button>
        <button on.click={on.ask_for_help()}>"Read the rules"</button>
      </div>
    </aside>
  }
}

pub view HelpDialog(on.close) {
  <dialog.Dialog class="help" aria-label="How to play" on.close={on.close()}>
    <h2 tabindex="-1" autofocus>"How to play"</h2>
    <p>
      "Each week, put cards from the lake in any of the gates, and release them. Then the rivers "
      "move on one pool, and the next week's rain deals you more."
    </p>
    <ul class="gates">
      for gate in Gate.all {
        <li>
          <Strip cards={example(gate)}/>
          <b>"{gate.label}: {gate.rule}"</b>
          {journey(gate, session.game.works.has_marsh_mill)}
        </li>
      }
    </ul>
    <YearRules/>
    <CareerRules/>
    <details>
      <summary>"Keys"</summary>
      <shortcuts.Sheet commands={commands.commands}/>
    </details>
    <footer><button class="primary" on.click={on.close()}>"Back to the dam"</button></footer>
  </dialog.Dialog>
}

// This is how many harms would end the year. Amends add one to the hearts that it began with, which
// can make four where the scoreboard shows three, so after them no number is given.
fn every_heart(game: Game) -> Text {
  if game.amends == :made { return "your last" }
  if game.first_hearts == 2 { "both" } else { "all {game.first_hearts}" }
}

view YearRules() {
  live works = session.game.works

  <dl class="year-rules">
    <dt>"Rain"</dt>
    <dd>
      <ul class="skies">
        for sky in Sky.all {
          <li><SkyIcon sky={sky}/>"{sky.label} {rain_range(sky)}"</li>
        }
      </ul>
    </dd>
    <dt>"Overflow"</dt>
    <dd>
      "If the rain ever leaves more than {@works.capacity()} cards in the lake, the year is lost."
    </dd>
    <dt>"Floods"</dt>
    <dd>
      "A town floods when more cards arrive in one week than its limit, which is "
      "{@works.limit(:alderford)} at Alderford and {@works.limit(:saltmouth)} at Saltmouth. "
      "Cards released in different weeks can arrive together, so watch the preview."
    </dd>
    <dt>"Thirst"</dt>
    <dd>
      "Alderford's orchards need {Town.alderford.need} cards in every dry week. Only pairs and runs "
      "get there, so save some."
    </dd>
    <dt>"Goodwill"</dt>
    <dd>
      "Each flood or thirsty week costs a heart. "
      "Lose {every_heart(session.game)}, and you're dismissed."
    </dd>
    <dt>"Power"</dt>
    <dd>
      "A mill earns the ranks of the cards that reach it, and double in a dry week. An ace is "
      "always 1, and a king is 13."
    </dd>
    <dt>"Runoff"</dt>
    <dd>
      "After the last week, the gates stay shut while the rivers empty. The weeks are numbered on, "
      "and mills and floods still count."
    </dd>
    <dt>"Stars"</dt>
    <dd>
      "There are three to win, and only a keeper who lasts to the end of the runoff wins any."
      <ul class="goals">
        for star in Star.all {
          <li><Icon name={icons.star}/>{star.label(session.game)}</li>
        }
      </ul>
    </dd>
  </dl>
}

view CareerRules() {
  <h3>"Careers"</h3>
  <dl class="career-rules">
    <dt>"Years"</dt>
    <dd>
      "“New year” also offers a career of five years: gentle, stormy, stormy, monsoon, monsoon. "
      "Hearts carry over, and cards don't. It ends with its fifth year, or with any lost year, "
      "which adds no power or stars. No year of it can be retried alone."
    </dd>
    <dt>"Purse"</dt>
    <dd>"It begins at 0, and gains a year's power once you've survived that year."</dd>
    <dt>"Winter"</dt>
    <dd>
      "Between years you get one heart back, up to three, and can choose any works that the purse "
      "covers. You pay as the next year begins, and they last for the rest of the career."
    </dd>
    <dt>"Works"</dt>
    <dd>
      <ul class="prices">
        for work in Work.all {
          prices = work.prices.map(price => "{price}").join(", and a second for ")
          <li><b>{work.label}</b> " for {prices}. {work.effect}."</li>
        }
      </ul>
    </dd>
    <dt>"Amends"</dt>
    <dd>
      "With fewer than three hearts, “Make amends” restores one at once, for {amends_price} from the "
      "purse. You can do it once a year, in any week up to the last, but not in the runoff, in "
      "winter, or once the year can't be saved. It doesn't end the week or undo a harm, and can't be "
      "taken back."
    </dd>
    <dt>"Best"</dt>
    <dd>"Careers that have ended are ranked by years survived, then stars, then purse."</dd>
  </dl>
}
