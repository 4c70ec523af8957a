// The valley below the dam, with the cards that are traveling down it.
import icons { Icon }
import ../rules/cards { Card, cards_where }
import ../rules/gates { Gate }
import ../rules/outcome { Outcome }
import ../rules/valley { Mill, Reach, Town }
import ../rules/water { Water }
import ../screen
import ../session
import ./faces { SmallFace }
import ./geography { Point }
import ./landmarks { MillHouse, Orchard, TownSquare }
import ./scenery { Land, Sea, Woods }

// Cards in one pool overlap if they'd be wider than this.
const widest_raft = 135

pub view ValleyMap() {
  live outcome = if session.weeks_ahead is some(ahead) {
    session.outlook[ahead]
  } else {
    session.game.latest()
  }

  <div class="valley">
    <svg
      class="map season-{@outcome.season.name}"
      class.drowned={session.game.status() == :overflowed}
      viewBox="0 0 {screen.layout.width} {screen.layout.height}"
      role="img"
      aria-label={describe(@outcome.water)}
    >
      <Land/>
      <Rivers/>
      <Sea/>
      <Woods has_marsh_mill={@outcome.works.has_marsh_mill}/>
      <Orchard is_parched={@outcome.parches(:alderford)}/>
      for mill in Mill.all.filter(mill => @outcome.works.has_mill(mill)) {
        <MillHouse mill={mill} outcome={@outcome}/>
      }
      for town in Town.all { <TownSquare town={town} outcome={@outcome}/> }
      for card in cards_where(_ => true) { <Traveler card={card} water={@outcome.water}/> }
    </svg>
    if session.weeks_ahead is some(ahead) {
      <button class="plain foresight" on.click={session.look_at_present()}>
        "Preview of week {session.game.week() + ahead + 1}"
        <Icon name={icons.x}/>
      </button>
    }
  </div>
}

view Rivers() {
  // All the banks go under all the water, so that no bank crosses a confluence.
  <g class="banks"><Channels/></g>
  <g class="channels"><Channels/></g>
  <g key={session.game.week()}>
    for gate in Gate.all { <path class="current" d={screen.layout.course(gate)}/> }
  </g>
  for gate in Gate.all {
    if not session.plan.cards_at(gate).is_empty() {
      <path class="current planned" d={screen.layout.course(gate)}/>
    }
  }
}

view Channels() {
  for gate in Gate.all { <path d={screen.layout.course(gate)}/> }
  for reach in Reach.all {
    <ellipse rx="36" ry="15" transform={screen.layout.pool(reach).translate()}/>
  }
}

// A card stays drawn, though unseen, at its gate and in the sea, so that it slides in and out.
view Traveler(card: Card, water: Water) {
  live place = water.place_of(card)

  if drawn_at(card, water) is some(point) {
    <g
      class="traveler"
      data-reach={if @place is :river(reach) { reach.name } else { none }}
      style.translate="{point.x}px {point.y}px"
    >
      <SmallFace card={card}/>
    </g>
  }
}

fn drawn_at(card: Card, water: Water) -> Point? {
  place = water.place_of(card)
  match place {
    :deck => none
    :lake => screen.layout.spout(try session.plan.gate_of(card))
    :sea => screen.layout.mouth
    :river(reach) => {
      raft = water.cards_in(place)
      spacing = min(28, widest_raft / raft.size)
      pool = screen.layout.pool(reach)
      Point { ..pool, x: pool.x + (2 * (try raft.find(card)) + 1 - raft.size) * spacing / 2 }
    }
  }
}

// The map in words, for a screen reader.
fn describe(water: Water) -> Text {
  rafts = Reach.all.filter_map(reach => {
    names = water.cards_in(:river(reach)).map(card => card.name())
    if names.is_empty() { none } else { "At {reach.label}: {names.join(", ")}." }
  })

  if rafts.is_empty() {
    "The valley. Its rivers are empty."
  } else {
    "The valley. {rafts.join(" ")}"
  }
}
