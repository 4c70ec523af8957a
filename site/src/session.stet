// The game that's being played, and the release or the works that the player is planning.
import storage
import ./question
import ./rules/advice { advise }
import ./rules/cards { Card }
import ./rules/gates { Gate, Plan }
import ./rules/preview { preview }
import ./rules/record { Record, Setup }
import ./rules/works { Level, Work, Works }

// Everyone begins with this year, because its opening hand has something for every gate.
const first_year = 7

// The water takes this long to move on the map.
const flow_time = 700ms

// The page's answer to the last thing that the player did.
pub type Reply = nothing_picked | does_not_fit(Gate) | still_picked | suggested | made_amends

// When another tab moves the game on, whatever was being planned here is out of date.
live saved = storage.slot(
  "reservoir",
  Record { climate: :gentle, year: first_year },
  on.outside_change: clear_table(),
)

pub live record = @saved.value
pub live is_first_visit = @saved.found is none
pub live game = @record.replay()
pub live career = @record.replay_career()

// A tab that has a game keeps it if the save is spoiled later, so nothing is lost there.
pub live has_lost_save = @saved.is_unreadable and @saved.found is none

pub var plan = Plan {}
pub var picked: List<Card> = []
pub var reply: Reply? = none

// Which week of the preview the map is showing, if it isn't showing the present.
pub var weeks_ahead: Int? = none

// All that would stand next year. This is none until something is chosen.
var chosen_works: Works? = none

pub live planned_works = @chosen_works else @game.works
pub live outlook = preview(@game, @plan)
pub live is_playing = @game.status() == :playing

// The cards in the lake that aren't waiting at a gate.
pub live kept = @game.lake().filter(card => @plan.gate_of(card) is none)

// The gates never hold a release that would be refused, so what's previewed can always be played.
tested claim @plan.gates.is_empty() or @game.refusal(@plan) is none

// Nor does winter hold a choice that can't be built.
tested claim if @chosen_works is some(works) { @career is some(career) and career.can_build(works) }

// Returns false if another tab has a game in progress that this one hadn't heard of. The page then
// shows that game.
pub fn start(setup: Setup) -> Bool {
  seen = copy @record
  clear_table()
  @saved.change(it => it.start(seen, setup))
}

pub fn restart() { _ = start(@record.setup()) }

fn clear_table() {
  @plan = Plan {}
  @chosen_works = none
  @weeks_ahead = none
  drop_picked()
}

pub fn toggle(card: Card) {
  @reply = none
  if @picked.has(card) { @picked.retain(other => other != card) } else { @picked.push(card) }
}

pub fn drop_picked() {
  @picked = []
  @reply = none
}

pub fn load(gate: Gate) {
  if @plan.loaded_with(gate, @picked) is some(cards) {
    @plan.load(gate, cards)
    drop_picked()
  } else {
    @reply = if @picked.is_empty() { :nothing_picked } else { :does_not_fit(gate) }
  }
}

pub fn unload(gate: Gate) {
  @plan.load(gate, [])
  @reply = none
}

pub fn suggest() {
  clear_table()
  @plan = advise(@game)
  @reply = :suggested
}

pub fn look_ahead(weeks: Int) { @weeks_ahead = weeks }

pub fn look_at_present() { @weeks_ahead = none }

pub fn choose(work: Work, level: Level) { @chosen_works = @planned_works.with_level(work, level) }

pub fn end_winter() {
  (seen, works) = (copy @record, @planned_works)
  @saved.change(it => it.end_winter(seen, works))
  clear_table()
}

// The week goes on, so the gates stay loaded, unless they were for a game that's out of date.
pub fn make_amends() {
  seen = copy @record
  if @saved.change(it => it.make_amends(seen)) { @reply = :made_amends } else { clear_table() }
}

pub action end_week() {
  // A second press while the water moves would throw a week away.
  skip if running

  if not @is_playing { return }
  if not @picked.is_empty() {
    @reply = :still_picked
    return
  }

  if await try_week() { await sleep(flow_time) }
}

// After the last week there's nothing left to decide, so the rivers empty by themselves.
task run_off {
  run while @game.status() == :running_off

  loop {
    await sleep(flow_time * 2)
    _ = await try_week()
  }
}

// Returns false if the player thinks better of it.
fn try_week() -> Bool {
  // Another tab may change the game and empty the gates while the question is open.
  (seen, release) = (copy @record, copy @plan)
  if question.choose(seen, release) is some(due) {
    if not await question.ask(seen, release, due) { return false }
  }

  save_week(seen, release)
  true
}

fn save_week(seen: Record, release: Plan) {
  @saved.change(it => it.end_week(seen, release))
  clear_table()
}
