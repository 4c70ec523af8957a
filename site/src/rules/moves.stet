// What a keeper does, in the form in which it's saved.
import json { Json }
import ./cards { Card, CardId }
import ./gates { Gate, Plan }
import ./works { Works }

// A week's move has one of these for each card that was released.
pub data Release { card: CardId, gate: Gate }

// A single year is saved as its moves, and a career as its steps.
pub type Step = week(List<Release>) | winter(Works) | amends

pub Release is Json
pub Step is Json

pub fn plan_of(move: [Release]) -> Plan {
  Plan { gates: Map.of(move, release => (Card { id: release.card }, release.gate)) }
}

pub fn move_of(plan: Plan) -> List<Release> {
  claim identical(plan_of(result), plan)

  proof maps_go_by_entries()
  plan.gates.map((card, gate) => Release { card: card.id, gate })
}
