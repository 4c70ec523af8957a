// Links that invite someone to play the same year or career.
import browser
import router
import widgets/toasts
import ./rules/record { Setup }
import ./rules/weather { Climate, YearNumber }
import ./session
import ./views/wording { sum_up }

// The game that the page's address names, if it names one.
pub live invitation = read_invitation()

fn read_invitation() -> Setup? {
  if read_year() is some(year) { return year }
  Setup.career(try read_number("career"))
}

fn read_year() -> Setup? {
  climate = try Climate.from_name(try router.query("climate"))
  Setup.year(climate, try read_number("year"))
}

fn read_number(name: Str) -> YearNumber? { YearNumber.of(try (try router.query(name)).to_int()) }

// Clears the address, so that a reload doesn't ask again.
pub fn forget_invitation() {
  if @invitation is not none { router.replace("?") }
}

pub action copy_challenge() {
  skip if running

  (kind, query) = match session.record.setup() {
    :year(climate, year) => ("year", "climate={climate.name}&year={year}")
    :career(number) => ("career", "career={number}")
  }

  score = if session.career is some(career) {
    sum_up(career.score())
  } else {
    "{session.game.stars().with_noun("star", "stars")} and {session.game.power()} power"
  }

  link = "{window.location.origin}{window.location.pathname}?{query}"
  if await Clipboard.write(
    "I got {score} in A Hand Like a Reservoir. Try the same {kind}: {link}"
  ) {
    toasts.show("Copied your score and a link to this {kind}.")
  } else {
    toasts.show("This browser wouldn't copy. The link is {link}", kind: :error, duration: 0s)
  }
}
