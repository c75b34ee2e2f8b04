// What the supervisor can ask of the daemon. Nothing here waits or reads the time.
import json { Json }
import ./plan { Plan }
import ./state { State }

pub type Order = load(Plan)
pub Order is Json

pub data Refused { why: Text }

// Returns what the supervisor is shown.
pub fn carry_out(edit state: State, order: Order) -> Text fails Refused {
  match order {
    :load(plan) => load(edit state, plan)
  }
}

fn load(edit state: State, plan: Plan) -> Text {
  if state.plans.has(plan.name) {
    fail Refused { why: "there is already an exam named {plan.name}" }
  }

  state.plans.insert(plan.name, plan)
  "loaded {plan.name}\n"
}
