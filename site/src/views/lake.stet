// The player's hand, which floats in the lake and raises its level.
import icons { Icon }
import ../screen
import ../session
import ./faces { Face }
import ./skies { SkyIcon, rain_range }

live capacity = session.game.works.capacity()
live rows = if screen.layout == :wide { 4 } else { 2 }
live columns = @capacity.ceil_div(@rows)

// Rock fills the start of the top row, so that the lake shows no room that it doesn't have.
live rocks = @rows * @columns - @capacity

var is_sorted_by_suit = false

live cards = if @is_sorted_by_suit {
  session.kept.sorted_by(card => Int(card.suit()))
} else {
  session.kept
}

pub view Lake() {
  live level = min(@cards.size, @capacity) * 100 / @capacity

  <section class="lake" aria-label="The lake">
    <Forecast/>
    <div class="basin">
      <div class="water" style.height="{@level}%"></div>
      if @rocks > 0 {
        <div class="rocks" style.width="{@rocks * 100 / @columns}%"></div>
      }
      if session.is_playing { <ComingRain/> }
      for position, card in @cards {
        <Slot index={@capacity - @cards.size + position}>
          <button
            class="plain floating"
            aria-label={card.name()}
            aria-pressed={session.picked.has(card)}
            disabled={not session.is_playing}
            on.click={session.toggle(card)}
          >
            <Face card={card}/>
          </button>
        </Slot>
      }
    </div>
    <footer>
      <p class="level">
        if session.plan.gates.size > 0 { "Keeping " } else { "Holding " }
        <b>"{@cards.size}"</b>
        " of {@capacity}"
      </p>
      <button class="ghost small" on.click={@is_sorted_by_suit = not @is_sorted_by_suit}>
        if @is_sorted_by_suit { "Sort by rank" } else { "Sort by suit" }
      </button>
    </footer>
  </section>
}

view Forecast() {
  live sky = if session.is_playing {
    session.game.next_sky()
  } else {
    session.game.sky_in(session.game.week_reached())
  }

  <div class="sky sky-{@sky.name}" key={session.game.week()}>
    if session.is_playing {
      <SkyIcon sky={@sky}/>
      <p class="forecast">
        <small>"Next week: "</small>
        if @sky.most == 0 { "No rain" } else { "{@sky.label}, {rain_range(@sky)} cards" }
      </p>
    }
  </div>
}

// Marks the room that next week's rain will take, and more faintly the room that it might.
view ComingRain() {
  live sky = session.game.next_sky()

  for drop in 1..=@sky.most {
    <Slot index={@capacity - @cards.size - drop}>
      <span class="raindrop" class.certain={drop <= @sky.least}><Icon name={icons.droplet}/></span>
    </Slot>
  }
}

// Slots are numbered in reading order, so the lake fills from the last one. Those below 0 are over
// the brim, where they're fanned out in one row.
view Slot(index: Int, children: view()) {
  live fan_step = F64(@columns) / 9.0
  live column = if index >= 0 {
    F64((index + @rocks) % @columns)
  } else {
    F64(@columns - 1) + F64(index + 1) * @fan_step
  }

  live row = if index >= 0 { F64((index + @rocks) / @columns) } else { -0.66 }

  <div
    class="slot"
    class.spilled={index < 0}
    style.width="{100.0 / F64(@columns)}%"
    style.left="{@column * 100.0 / F64(@columns)}%"
    style.top="{@row * 100.0 / F64(@rows)}%"
  >
    children()
  </div>
}
