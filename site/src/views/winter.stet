// Between two years of a career: how the last one went, what can be built, and what comes next.
import icons { Icon }
import ../rules/career { Career }
import ../rules/works { Level, Work }
import ../session
import ./ending { YearResult }

pub view Winter(career: Career) {
  live climate = career.next_climate()

  // The focus comes here and not to the button, or one more Enter would end the winter unseen.
  <section class="panel winter" aria-label="Winter" tabindex="-1" autofocus>
    <div class="result"><YearResult game={career.game}/></div>
    <div>
      <h2><Icon name={icons.snowflake}/>"Winter" <small>" Choose what to build."</small></h2>
      <ul class="works">
        for work in Work.all {
          <li class="work-{work.name}">
            <p><b>{work.label}</b> <small>" {work.effect}"</small></p>
            for level in 1..=work.prices.size { <Offer career={career} work={work} level={level}/> }
          </li>
        }
      </ul>
    </div>
    <div class="spring">
      <p class="next-year">
        "Next: "
        <b>"{@climate.label} year {career.year_number(career.stage() + 1)}"</b>
        ", with {career.next_hearts()} hearts and a goal of {@climate.power_goal} power."
      </p>
      <dl class="accounts">
        <dt>"Purse"</dt>
        <dd>{career.purse().with_commas()}</dd>
        <dt>"Left after building"</dt>
        <dd aria-live="polite">{career.left_after(session.planned_works).with_commas()}</dd>
      </dl>
      <button class="primary" on.click={session.end_winter()}>
        "Begin year {career.stage() + 2}"
      </button>
    </div>
  </section>
}

// The first or the second of a work.
view Offer(career: Career, work: Work, level: Level) {
  live ordinal = if level == 1 { "First" } else { "Second" }
  live price = work.prices[level - 1]
  live planned = session.planned_works
  live is_chosen = @planned.level(work) >= level
  live can_add =
    @planned.level(work) == level - 1 and career.can_build(@planned.with_level(work, level))

  if career.game.works.level(work) >= level {
    <span class="offer built"><Icon name={icons.check}/>"Built"</span>
  } else {
    <label class="offer">
      <input
        type="checkbox"
        aria-label="{work.label}: {@ordinal} {@price}"
        checked={@is_chosen}
        disabled={not @is_chosen and not @can_add}
        on.change={session.choose(work, if checked { level } else { level - 1 })}
      />
      <span>"{@ordinal} " <b>"{@price}"</b></span>
    </label>
  }
}
