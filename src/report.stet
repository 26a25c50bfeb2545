// Puts a rehearsal into words.
import unicode
import ./desk { Action, Change, Place }
import ./races { Search }
import ./rehearsal { Rehearsal, StepId }
import ./script { Script, Step }
import ./site { Permit, PermitId, Point, PointId, Refusal, Site }

// Returns each point's history, the sign-on sheets, and then what was left open and what failed.
pub fn describe(plan: Script, run: Rehearsal, search: Search?) -> Text {
  var sections = List<Text>()
  Tables { histories, sheets } = tables_of(plan, run)
  for at, rows in histories { sections.push(history(run.site.points[at], rows)) }
  for id in sheets.keys().sorted() { sections.push(sheet(run.site.permits[id], sheets[id])) }

  still_open = run.site.permits.filter(permit => permit.is_open).map(permit => permit.name)
  if not still_open.is_empty() {
    sections.push("Permits still open: {still_open.join(", ")}\n")
  }

  sections.push(verdict(plan, run))
  if search is some(tried) { sections.push(race_verdict(plan, tried)) }
  sections.join("\n")
}

type Row = List<Text>

// Every point has a history, but a permit only has a sheet if a `signs` line names it.
type Tables { histories: List<List<Row>>, sheets: Map<PermitId, List<Row>> = Map() }

fn Tables.new(plan: Script) -> Tables {
  var tables = Tables { histories: List.filled(plan.site.points.size, List<Row>()) }
  for crew in plan.crews {
    for step in crew.steps {
      if step.action is :sign_on(_, permit) | :sign_off(_, permit) { tables.sheets[permit] = [] }
    }
  }

  tables
}

fn Tables.add(edit self, place: Place, take row: Row) {
  match place {
    :point(point) => @histories[point].push(row)
    :permit(permit) => if edit @sheets.get(permit) is some(rows) { rows.push(row) }
  }
}

fn tables_of(plan: Script, run: Rehearsal) -> Tables {
  var tables = Tables.new(plan)
  for entry in run.log {
    step = step_at(plan, entry.id)
    match entry.outcome {
      :done(changes) => for change in changes {
        what = change_text(plan.site, step.action, change)
        tables.add(change.place, ["  {step.time}", count_text(change), what])
      }
      :refused(refusal) => for place in places_showing(step.action, refusal) {
        what = "{attempt_text(plan.site, step.action)} (line {step.line_number})"
        tables.add(place, ["  {step.time}", "FAILED", what])
      }
    }
  }

  tables
}

fn history(point: Point, rows: [Row]) -> Text {
  var text = "{point.name} ({point.holes.with_noun("hole")})\n"
  text.add(if rows.is_empty() { "  Never locked.\n" } else { unicode.format_table(rows, []) })
  if not point.locks.is_empty() {
    text.add("  Still locked by {point.locks.keys().sorted().join(", ")}.\n")
  }

  text
}

fn sheet(permit: Permit, rows: [Row]) -> Text {
  var text = "permit {permit.name}\n{unicode.format_table(rows, [])}"
  if not permit.workers.is_empty() {
    text.add("  Still in use by {permit.workers.keys().sorted().join(", ")}.\n")
  }

  text
}

fn verdict(plan: Script, run: Rehearsal) -> Text {
  failures = run.failures()
  if failures.is_empty() { return "No step failed, out of {run.log.size}.\n" }

  var text = "{failures.size} of {run.log.size.with_noun("step")} would have failed:\n"
  for id, refusal in failures { text.add("  {failure_text(plan, id, refusal)}\n") }
  text
}

fn race_verdict(plan: Script, search: Search) -> Text {
  var text = "Some crews act in the same minute. In {search.order_count.with_noun("order")} tried, "
  if search.races.is_empty() { return text + "no other step failed.\n" }

  text.add("{search.races.size.with_noun("other step")} failed:\n")
  for id, race in search.races {
    text.add("  {failure_text(plan, id, race.refusal)} (see --order {race.order})\n")
  }

  text
}

fn step_at(plan: Script, id: StepId) -> read Step { plan.crews[id.crew].steps[id.step] }

// Returns the points whose histories should show this failure, and the permit whose sheet should.
fn places_showing(action: Action, refusal: Refusal) -> List<Place> {
  var places = points_at_fault(action, refusal).map(point => Place.point(point))
  if action is :open(_, id)
      | :close(_, id)
      | :extend(_, id, _)
      | :sign_on(_, id)
      | :sign_off(_, id) {
    places.push(:permit(id))
  }

  places
}

fn points_at_fault(action: Action, refusal: Refusal) -> List<PointId> {
  if action is :lock(_, point) | :unlock(_, point) | :extend(_, _, point) { return [point] }
  match refusal {
    :no_hole_for_replacement(points) | :locks_left(points) | :not_locked(points) => points
    :own_locks_missing(points) => points
    else => []
  }
}

fn count_text(change: Change) -> Text {
  match change.place {
    :point(_) => change.count.with_noun("lock")
    :permit(_) => change.count.with_noun("worker")
  }
}

// A point's history and a permit's sheet each have their own words for what's done to a permit.
fn change_text(layout: Site, action: Action, change: Change) -> Text {
  match change.event {
    :lock_on(worker) => match action {
      :hand_over(outgoing, _) => "{worker} locks, taking over from {outgoing}"
      else => "{worker} locks"
    }
    :lock_off(worker) => match action {
      :hand_over(_, replacement) => "{worker} unlocks, handing over to {replacement}"
      else => "{worker} unlocks"
    }
    :signed_on(worker) => match action {
      :hand_over(outgoing, _) => "{worker} signs on, taking over from {outgoing}"
      else => "{worker} signs on"
    }
    :signed_off(worker) => match action {
      :hand_over(_, replacement) => "{worker} signs off, handing over to {replacement}"
      else => "{worker} signs off"
    }
    :opened(permit) => match change.place {
      :point(_) => "permit {layout.permit_name(permit)} opens"
      :permit(_) => "{action.worker()} opens"
    }
    :closed(permit) => match change.place {
      :point(_) => "permit {layout.permit_name(permit)} closes"
      :permit(_) => "{action.worker()} closes"
    }
    :extended(permit, point) => match change.place {
      :point(_) => "permit {layout.permit_name(permit)} is extended to it"
      :permit(_) => "{action.worker()} extends it to {layout.point_name(point)}"
    }
  }
}

fn failure_text(plan: Script, id: StepId, refusal: Refusal) -> Text {
  step = step_at(plan, id)
  place = "line {step.line_number}, {step.time}, crew {plan.crews[id.crew].name}"
  "{place}: {attempt_text(plan.site, step.action)}: {reason_text(plan.site, refusal)}"
}

fn attempt_text(layout: Site, action: Action) -> Text {
  match action {
    :arrive(worker) => "{worker} can't come on shift"
    :leave(worker) => "{worker} can't go off shift"
    :lock(worker, point) => "{worker} can't lock {layout.point_name(point)}"
    :unlock(worker, point) => "{worker} can't unlock {layout.point_name(point)}"
    :open(worker, permit) => "{worker} can't open {layout.permit_name(permit)}"
    :close(worker, permit) => "{worker} can't close {layout.permit_name(permit)}"
    :extend(worker, permit, point) =>
      "{worker} can't extend {layout.permit_name(permit)} to {layout.point_name(point)}"
    :sign_on(worker, permit) => "{worker} can't sign on to {layout.permit_name(permit)}"
    :sign_off(worker, permit) => "{worker} can't sign off {layout.permit_name(permit)}"
    :hand_over(outgoing, replacement) => "{outgoing} can't hand over to {replacement}"
  }
}

fn reason_text(layout: Site, refusal: Refusal) -> Text {
  match refusal {
    :off_shift(worker) => "{worker} isn't on shift"
    :already_locked(_) => "they already have a lock on it"
    :hasp_full(_) => "its hasp is full"
    :no_hole_for_replacement(points) => "there's no free hole on {names_of(layout, points)}"
    :own_replacement => "nobody can replace themselves"
    :no_lock_to_remove(_) => "no lock on it carries their tag"
    :signed_on_to(permit) => "they're signed on to {layout.permit_name(permit)}"
    :last_lock(_, permit) => "it's the last lock, and permit {layout.permit_name(permit)} is open"
    :locks_left(points) => "they still have a lock on {names_of(layout, points)}"
    :not_locked(points) => "there's no lock on {names_of(layout, points)}"
    :already_open => "it's already open"
    :not_open => "it isn't open"
    :in_use(workers) => "it's still in use by {workers.join(", ")}"
    :already_signed_on => "they're already signed on"
    :own_locks_missing(points) => "they have no lock on {names_of(layout, points)}"
    :not_signed_on => "they aren't signed on"
    :already_covered(point) => "it already covers {layout.point_name(point)}"
    :unprotected([worker], point) =>
      "{worker} is signed on and has no lock on {layout.point_name(point)}"
    :unprotected(workers, point) =>
      "{workers.join(", ")} are signed on and have no lock on {layout.point_name(point)}"
  }
}

fn names_of(layout: Site, points: [PointId]) -> Text {
  points.map(point => layout.point_name(point)).join(", ")
}
