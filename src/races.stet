// Looks for steps that only work if one crew happens to act before another in the same minute.
import ./clock { Time }
import ./orders { Order }
import ./rehearsal { Rehearsal, StepId }
import ./script { Script }
import ./site { Refusal }

// The first order in which a step failed, and why it did.
pub data Race { order: Order, refusal: Refusal }
pub data Search { order_count: Order, races: Map<StepId, Race> }

// Rehearses orders 1 to `order_count`, and collects the failures that `shown` doesn't have. Returns
// none if no two crews act in the same minute, since there's only one order then.
pub fn search(plan: Script, shown: Rehearsal, order_count: Order) -> Search? {
  if not has_shared_minute(plan) { return none }

  known = shown.failures()
  var races = Map<StepId, Race>()
  for order in 1..=order_count {
    for id, refusal in orders.rehearse(plan, order).failures() {
      if not known.has(id) and not races.has(id) { races[id] = Race { order, refusal } }
    }
  }

  Search { order_count, races }
}

fn has_shared_minute(plan: Script) -> Bool {
  var first_crew = Map<Time, Int>()
  for at, crew in plan.crews {
    for step in crew.steps {
      if first_crew.get_or_insert(step.time, at) != at { return true }
    }
  }

  false
}
