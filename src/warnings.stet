// Finds the reasons to doubt a script that has passed.
import ./clock { Time }
import ./orders { steered_order }
import ./races { Search }
import ./script { Crew, Script }
import ./site { Site, Worker }

// A crew may stop this long before the script does, and get no warning.
const max_silent_minutes = 12 * 60

// Returns what follows the report, which is nothing if there are no warnings. `ending` is how
// things ended.
pub fn describe(plan: Script, ending: Site, search: Search?) -> Text {
  var warnings = missing_handovers(plan, ending)
  if search is some(tried) and tried.order_count < steered_order {
    warnings.push("with fewer than {steered_order} tries, a script that can fail may pass.")
  }

  if warnings.is_empty() { return "" }
  "\n" + warnings.map(warning => "Warning: {warning}\n").join("")
}

fn missing_handovers(plan: Script, ending: Site) -> List<Text> {
  latest = plan.crews.filter_map(crew => crew.line_times.last()).max() else return []
  plan.crews.filter_map(crew => missing_handover(crew, latest, ending))
}

fn missing_handover(crew: Crew, latest: Time, ending: Site) -> Text? {
  last = try crew.line_times.last()
  if last.minutes_until(latest) <= max_silent_minutes { return none }
  names = lock_holders(crew, ending).sorted().join(", ")
  if names.is_empty() { return none }
  "crew {crew.name} stops at {last}, with locks left on by {names}. Is a handover missing?"
}

// Whoever has a lock on is on shift, and came on by a step of their own crew's.
fn lock_holders(crew: Crew, ending: Site) -> List<Worker> {
  var holders = Set<Worker>()
  for step in crew.steps {
    :arrive(worker) = step.action else continue
    if ending.on_shift.get(worker) is some(held) and not held.points.is_empty() {
      holders.add(worker)
    }
  }

  holders.into_list()
}
