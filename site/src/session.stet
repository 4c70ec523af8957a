// The game that's being played, and the player's work on this week's release.
import widgets/dialog
import ./rules/cards { Card }
import ./rules/dangers { worst_excess }
import ./rules/game { Game, lake_capacity }
import ./rules/gates { Gate, Plan }
import ./rules/preview { preview }
import ./rules/weather { Climate, YearNumber }

// Everyone begins with this year, because its opening hand has something for every gate.
const first_year = 7

// The water takes this long to move on the map.
const flow_time = 700ms

pub type Complaint = nothing_picked | does_not_fit(Gate) | still_picked

pub var year: YearNumber = first_year
pub var game = Game(:gentle, first_year)
pub var plan = Plan {}
pub var picked: List<Card> = []
pub var complaint: Complaint? = none

// Which week of the preview the map is showing, if it isn't showing the present.
pub var weeks_ahead: Int? = none

pub live outlook = preview(@game, @plan)
pub live is_playing = @game.status() == :playing

// The cards in the lake that aren't waiting at a gate.
pub live kept = @game.lake().filter(card => @plan.gate_of(card) is none)

pub fn start(climate: Climate, year: YearNumber) {
  @year = year
  @game = Game(climate, year)
  clear_table()
}

pub fn restart() { start(@game.climate, @year) }

fn clear_table() {
  @plan = Plan {}
  @weeks_ahead = none
  drop_picked()
}

pub fn toggle(card: Card) {
  @complaint = none
  if @picked.has(card) { @picked.retain(other => other != card) } else { @picked.push(card) }
}

pub fn drop_picked() {
  @picked = []
  @complaint = none
}

pub fn load(gate: Gate) {
  if @plan.loaded_with(gate, @picked) is some(cards) {
    @plan.load(gate, cards)
    drop_picked()
  } else {
    @complaint = if @picked.is_empty() { :nothing_picked } else { :does_not_fit(gate) }
  }
}

pub fn unload(gate: Gate) {
  @plan.load(gate, [])
  @complaint = none
}

pub fn look_ahead(weeks: Int) { @weeks_ahead = weeks }

pub fn look_at_present() { @weeks_ahead = none }

pub action end_week() {
  // A second press while the water moves would throw a week away.
  skip if running

  if not @is_playing { return }
  if not @picked.is_empty() {
    @complaint = :still_picked
    return
  }

  if worst_excess(@game, @plan) > 0 and not await confirm_risk() { return }
  @game.end_week(@plan)
  clear_table()
  await sleep(flow_time)
}

// After the last week there's nothing left to decide, so the rivers empty by themselves.
task run_off {
  run while @game.status() == :running_off

  loop {
    await sleep(flow_time * 2)
    @game.end_week(Plan {})
  }
}

fn confirm_risk() -> Bool {
  sky = @game.next_sky()
  await dialog.confirm(
    "Risk an overflow?",
    detail: "You're keeping {@kept.size} cards, and next week brings {sky.least} to {sky.most} more. "
      + "If the lake holds more than {lake_capacity}, the year is lost.",
    accept: "Risk it",
    decline: "Go back",
    is_destructive: true,
  )
}
