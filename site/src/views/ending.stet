// How the year or the career ended, and what to do next.
import icons { Icon }
import ../links
import ../rules/career { Career, earnings }
import ../rules/game { Game }
import ../rules/valley { Town }
import ../rules/works { Work, Works }
import ../session
import ./stars { Star }
import ./wording { sum_up }

pub view Ending(on.choose_year) {
  <section class="panel ending" aria-label="The end of the year">
    <YearResult game={session.game}/>
    <div class="choices">
      <button class="primary" autofocus on.click={on.choose_year()}>"Play another year"</button>
      <button on.click={session.restart()}>"Try this year again"</button>
      <button on.click={links.copy_challenge()}>"Challenge a friend"</button>
    </div>
  </section>
}

pub view CareerEnding(career: Career, on.choose_year) {
  <section class="panel ending career-ending" aria-label="The end of the career">
    <div class="verdict" role="status">
      if career.game.status() == :survived {
        <h2>"Five years at the dam"</h2>
      } else {
        <h2>{headline(career.game)}</h2>
        <p>"{story(career.game)} A lost year adds no power or stars."</p>
      }
      <p class="total">"Your career ends with {sum_up(career.score())}."</p>
    </div>
    <div class="history">
      <ol>
        for stage, year in career.years() key stage {
          <li>
            <b>"{year.climate.label} year {career.year_number(stage)}"</b>
            if year.amends == :made { <em>" made amends"</em> }
            <span>
              if year.status() == :survived { " " } else { " Lost: " }
              "{year.stars().with_noun("star", "stars")}, {earnings(year)} power"
            </span>
          </li>
        }
      </ol>
      <p>"Works: {list_works(career.game.works)}."</p>
    </div>
    <div class="choices">
      <button class="primary" autofocus on.click={on.choose_year()}>"Play another game"</button>
      <button on.click={session.restart()}>"Try this career again"</button>
      <button on.click={links.copy_challenge()}>"Challenge a friend"</button>
    </div>
  </section>
}

pub view YearResult(game: Game) {
  <div class="verdict" role="status">
    <h2>{headline(game)}</h2>
    <p>{story(game)}</p>
  </div>
  <ul class="stars" aria-label="{game.stars()} of 3 stars">
    for star in Star.all {
      <Award is_won={star.is_won(game)} label={star.label(game)}/>
    }
  </ul>
}

view Award(is_won: Bool, label: Str) {
  <li class.won={is_won}>
    <Icon name={icons.star}/>
    {label}
    <span class="sr-only">
      if is_won { ": won" } else { ": not won" }
    </span>
  </li>
}

fn headline(game: Game) -> Str {
  match game.status() {
    :overflowed => "Over the top"
    :dismissed => "The valley has had enough"
    else => if game.stars() == 3 { "A perfect year" } else { "The dam held" }
  }
}

fn story(game: Game) -> Text {
  if game.status() == :overflowed {
    return "The rain in week {game.week() + 1} brought the lake to {game.lake().size} cards, "
      + "and it holds only {game.works.capacity()}."
  }

  floods = game.past.sum(outcome => Town.all.count(town => outcome.floods(town)))
  thirsts = game.past.sum(outcome => Town.all.count(town => outcome.parches(town)))
  "You made {game.power()} power, with {tally(floods, "flood", "floods")} "
    + "and {tally(thirsts, "thirsty week", "thirsty weeks")}."
}

fn tally(count: Int, one: Str, several: Str) -> Text {
  if count == 0 { "no {several}" } else { count.with_noun(one, several) }
}

fn list_works(works: Works) -> Text {
  names = Work.all.filter(work => works.level(work) > 0).map(work => {
    if works.level(work) == 1 { "{work.label}" } else { "{work.label} (twice)" }
  })

  if names.is_empty() { "none" } else { names.join(", ") }
}
