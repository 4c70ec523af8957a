// How the year ended, and what to do next.
import icons { Icon }
import ../links
import ../rules/game { Game }
import ../rules/valley { Town }
import ../session

pub view Ending(on.choose_year) {
  <section class="panel ending" aria-label="The end of the year">
    <YearResult game={session.game}/>
    <div class="choices">
      <button class="primary" autofocus on.click={on.choose_year()}>"Play another year"</button>
      <button on.click={session.restart()}>"Try this year again"</button>
      <button on.click={links.copy_challenge()}>"Challenge a friend"</button>
    </div>
  </section>
}

pub view YearResult(game: Game) {
  <div class="verdict" role="status">
    <h2>{headline(game)}</h2>
    <p>{story(game)}</p>
  </div>
  <ul class="stars" aria-label="{game.stars()} of 3 stars">
    <Star is_won={game.status() == :survived} label="Survive the year"/>
    <Star is_won={game.has_harmed_nobody()} label="Harm no town"/>
    <Star is_won={game.has_met_goal()} label="Make {game.climate.power_goal} power"/>
  </ul>
}

view Star(is_won: Bool, label: Str) {
  <li class.won={is_won}>
    <Icon name={icons.star}/>
    {label}
    <span class="sr-only">
      if is_won { ": won" } else { ": not won" }
    </span>
  </li>
}

fn headline(game: Game) -> Str {
  match game.status() {
    :overflowed => "Over the top"
    :dismissed => "The valley has had enough"
    else => if game.stars() == 3 { "A perfect year" } else { "The dam held" }
  }
}

fn story(game: Game) -> Text {
  if game.status() == :overflowed {
    return "The rain in week {game.week() + 1} brought the lake to {game.lake().size} cards, "
      + "and it holds only {game.works.capacity()}."
  }

  floods = game.past.sum(outcome => Town.all.count(town => outcome.floods(town)))
  thirsts = game.past.sum(outcome => Town.all.count(town => outcome.parches(town)))
  "You made {game.power()} power, with {tally(floods, "flood", "floods")} "
    + "and {tally(thirsts, "thirsty week", "thirsty weeks")}."
}

fn tally(count: Int, one: Str, several: Str) -> Text {
  if count == 0 { "no {several}" } else { count.with_noun(one, several) }
}
