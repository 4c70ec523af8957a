// What to do next, and the button that ends the week.
import ../session { Complaint }

fn explain(complaint: Complaint) -> Text {
  match complaint {
    :nothing_picked => "First pick some cards in the lake."
    :does_not_fit(gate) => "The {gate.label} gate takes {gate.rule}."
    :still_picked => "Put the picked cards in a gate, or unpick them."
  }
}

live prompt = if session.complaint is some(complaint) {
  explain(complaint)
} else if not session.picked.is_empty() {
  "A gate lights up when your cards fit it."
} else {
  "Pick cards in the lake, and then a gate."
}

live released = session.plan.gates.size

pub view Controls() {
  <section class="panel controls" aria-label="This week">
    <p class="prompt" role="status" class.complaint={session.complaint is not none}>{@prompt}</p>
    <div class="buttons">
      <button
        id="end-week"
        class="primary"
        disabled={not session.is_playing}
        on.click={session.end_week()}
      >
        if @released == 0 { "Wait a week" } else { "Release {@released} cards" }
      </button>
    </div>
  </section>
}
