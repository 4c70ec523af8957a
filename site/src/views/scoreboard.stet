// The week, the hearts and the power, and a count of where the cards are.
import icons { Icon }
import ../rules/game { full_hearts }
import ../session

pub view Scoreboard() {
  live game = session.game

  <dl class="scoreboard">
    <div>
      <dt>"Week"</dt>
      <dd class="week">
        <b>"{min(@game.week_reached() + 1, @game.week_count())}"</b>
        " of {@game.week_count()}"
      </dd>
    </div>
    <div>
      <dt>"Goodwill"</dt>
      <dd class="hearts" role="img" aria-label="{@game.hearts()} of {full_hearts} hearts">
        for heart in 0..full_hearts {
          <span class.lost={heart >= @game.hearts()}><Icon name={icons.heart}/></span>
        }
      </dd>
    </div>
    <div>
      <dt>"Power"</dt>
      <dd class="power"><b>"{@game.power()}"</b> " · goal {@game.climate.power_goal}"</dd>
    </div>
  </dl>
}

pub view Census() {
  live water = session.game.water

  <ul class="census" aria-label="Where the cards are">
    <li>"Deck {@water.count_in(:deck)}"</li>
    <li>"Lake {@water.count_in(:lake)}"</li>
    <li>"Rivers {@water.count_in_rivers()}"</li>
    <li>"Sea {@water.count_in(:sea)}"</li>
  </ul>
}
