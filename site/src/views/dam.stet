// The dam and its three gates, where cards wait until the week ends.
import icons { Icon }
import ../rules/gates { Gate }
import ../session
import ./faces { Strip }

pub view Dam() {
  live courses = session.game.works.dam

  <section class="dam" aria-label="The dam" class.overtopped={session.game.status() == :overflowed}>
    if @courses > 0 {
      <div class="crest courses-{@courses}" role="img" aria-label="Raised by {@courses}"></div>
    }
    for gate in Gate.all { <Spillway gate={gate}/> }
  </section>
}

view Spillway(gate: Gate) {
  live waiting = session.plan.cards_at(gate)
  live fits = session.plan.loaded_with(gate, session.picked) is not none

  <div
    class="spillway spillway-{gate.name}"
    class.fits={@fits}
    class.loaded={not @waiting.is_empty()}
  >
    <button
      id="gate-{gate.name}"
      class="plain gate"
      aria-label="{gate.label} gate"
      aria-describedby="rule-{gate.name} waiting-{gate.name}"
      disabled={not session.is_playing}
      on.click={session.load(gate)}
    >
      <strong>{gate.label}</strong>
      <small id="rule-{gate.name}">{gate.rule}</small>
      <span class="sluice">
        if not @waiting.is_empty() { <Strip cards={@waiting}/> } else if @fits { "Put them here" }
      </span>
      // The button's label hides the picture of the cards from a screen reader.
      <span id="waiting-{gate.name}" class="sr-only">
        if not @waiting.is_empty() { "Waiting: {@waiting.map(card => card.name()).join(", ")}" }
      </span>
    </button>
    if not @waiting.is_empty() {
      <button
        class="plain take-back"
        aria-label="Take back from {gate.label}"
        on.click={
          session.unload(gate)
          Window.focus("gate-{gate.name}")
        }
      >
        <Icon name={icons.x}/>
      </button>
    }
  </div>
}
