// Which year of a career is being played, and the purse.
import icons { Icon }
import ../rules/career { Career, career_climates }

pub view CareerBar(career: Career) {
  <section class="career-bar" aria-label="Your career">
    <p class="stage">
      "Career {career.number} · "
      <b>"Year {career.stage() + 1} of {career_climates.size}"</b>
    </p>
    <ol aria-hidden="true">
      for stage, climate in career_climates key stage {
        <li class.reached={stage <= career.stage()}><span>{climate.label}</span></li>
      }
    </ol>
    <p class="purse"><Icon name={icons.coins}/>"Purse " <b>{career.purse().with_commas()}</b></p>
  </section>
}
