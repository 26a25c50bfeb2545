// A slow, plain model of the whole command, from a script's steps to its report and exit code.
// It must use none of the program's code, or one slip could be in both.

pub data Point { name: Text, holes: Int }
pub data Permit { name: Text, covers: List<Text> }
pub data Layout { points: List<Point>, permits: List<Permit> }

// Workers, points and permits all go by name.
pub type Deed =
  | arrive(Text)
  | leave(Text)
  | lock(Text, Text)
  | unlock(Text, Text)
  | open(Text, Text)
  | close(Text, Text)
  | extend(Text, Text, Text)
  | sign_on(Text, Text)
  | sign_off(Text, Text)
  | hand_over(Text, Text)

// `minute` counts from the start of day 1.
pub data Step { crew: Text, line_number: Int, minute: Int, deed: Deed }
pub data TimedLine { crew: Text, line_number: Int, minute: Int }
pub data Procedure { layout: Layout, crews: List<List<Step>>, timed_lines: List<TimedLine> }

// `extensions` has each permit and the point that was added to it, oldest first.
pub data World {
  layout: Layout,
  here: Set<Text> = Set(),
  locks: Set<(Text, Text)> = Set(),
  open_permits: Set<Text> = Set(),
  signed: Set<(Text, Text)> = Set(),
  extensions: List<(Text, Text)> = [],
}

fn World.tags_on(self, point: Text) -> List<Text> {
  @locks.filter(((_, at)) => at == point).map(((worker, _)) => worker).sorted()
}

fn World.held_by(self, worker: Text) -> List<Text> {
  @layout.points.map(point => point.name).filter(point => @locks.has((worker, point)))
}

fn World.workers_on(self, permit: Text) -> List<Text> {
  @signed.filter(((_, on)) => on == permit).map(((worker, _)) => worker).sorted()
}

fn World.permits_of(self, worker: Text) -> List<Text> {
  @layout.permits.map(permit => permit.name).filter(permit => @signed.has((worker, permit)))
}

fn World.is_full(self, name: Text) -> Bool {
  @layout.points.any(point => point.name == name and @tags_on(name).size == point.holes)
}

fn World.covered_by(self, name: Text) -> List<Text> {
  @layout.permits.filter(permit => permit.name == name).flat_map(permit => permit.covers)
    + @extensions.filter(((permit, _)) => permit == name).map(((_, point)) => point)
}

fn World.active(self) -> List<Text> {
  @layout.permits.map(permit => permit.name).filter(name => @open_permits.has(name))
}

fn World.is_safe(self) -> Bool {
  @active().all(permit => @covered_by(permit).all(point => not @tags_on(point).is_empty()))
    and @layout.points.all(point => @tags_on(point.name).size <= point.holes)
    and @locks.all(((worker, _)) => @here.has(worker))
    and @signed.all(((worker, permit)) => {
      @open_permits.has(permit) and @covered_by(permit).all(point => @locks.has((worker, point)))
    })
}

// `points` are those whose histories show the failure.
pub data Objection { reason: Text, points: List<Text> = [] }

fn object_if(is_wrong: Bool, reason: Str, points: [Text] = []) -> Objection? {
  if is_wrong { Objection { reason, points: copy points } } else { none }
}

fn object_to_any(points: [Text], reason: Str) -> Objection? {
  object_if(not points.is_empty(), "{reason} {points.join(", ")}", points)
}

fn World.absence(self, worker: Text, points: [Text] = []) -> Objection? {
  object_if(not @here.has(worker), "{worker} isn't on shift", points)
}

pub fn World.objection(self, deed: Deed) -> Objection? {
  match deed {
    :arrive(_) => none
    :leave(worker) =>
      @absence(worker) else object_to_any(@held_by(worker), "they still have a lock on")
    :lock(worker, point) => @absence(worker, [point])
      else object_if(@locks.has((worker, point)), "they already have a lock on it", [point])
      else object_if(@is_full(point), "its hasp is full", [point])
    :unlock(worker, point) => @absence(worker, [point])
      else object_if(not @locks.has((worker, point)), "no lock on it carries their tag", [point])
      else @objection_to_working(worker, point)
      else @objection_to_last_lock(point)
    :open(worker, permit) => {
      bare = @covered_by(permit).filter(point => @tags_on(point).is_empty())
      @absence(worker)
        else object_if(@open_permits.has(permit), "it's already open")
        else object_to_any(bare, "there's no lock on")
    }
    :close(worker, permit) => {
      users = @workers_on(permit)
      @absence(worker)
        else object_if(not @open_permits.has(permit), "it isn't open")
        else object_if(not users.is_empty(), "it's still in use by {users.join(", ")}")
    }
    :extend(worker, permit, point) => @absence(worker, [point])
      else object_if(not @open_permits.has(permit), "it isn't open", [point])
      else object_if(@covered_by(permit).has(point), "it already covers {point}", [point])
      else object_if(@tags_on(point).is_empty(), "there's no lock on {point}", [point])
      else @objection_to_exposing(permit, point)
    :sign_on(worker, permit) => {
      lacking = @covered_by(permit).filter(point => not @locks.has((worker, point)))
      @absence(worker)
        else object_if(not @open_permits.has(permit), "it isn't open")
        else object_if(@signed.has((worker, permit)), "they're already signed on")
        else object_to_any(lacking, "they have no lock on")
    }
    :sign_off(worker, permit) =>
      @absence(worker) else object_if(not @signed.has((worker, permit)), "they aren't signed on")
    :hand_over(from, to) => {
      full = @held_by(from).filter(point => not @locks.has((to, point)) and @is_full(point))
      @absence(from) else @absence(to) else object_to_any(full, "there's no free hole on")
    }
  }
}

fn World.objection_to_working(self, worker: Text, point: Text) -> Objection? {
  permits = @permits_of(worker).filter(permit => @covered_by(permit).has(point))
  Objection { reason: "they're signed on to {try permits.first()}", points: [point] }
}

fn World.objection_to_exposing(self, permit: Text, point: Text) -> Objection? {
  exposed = @workers_on(permit).filter(worker => not @locks.has((worker, point)))
  state = if exposed.size == 1 { "is signed on and has" } else { "are signed on and have" }
  object_if(not exposed.is_empty(), "{exposed.join(", ")} {state} no lock on {point}", [point])
}

fn World.objection_to_last_lock(self, point: Text) -> Objection? {
  needing = @active().filter(permit => @covered_by(permit).has(point))
  permit = try needing.first()
  object_if(@tags_on(point).size == 1, "it's the last lock, and permit {permit} is open", [point])
}

pub type Page = history(point: Text) | sheet(permit: Text)

// A line of one point's history or one permit's sheet, apart from its time.
pub data Row { page: Page, state: Text, what: Text }

// Takes a step that has no objection. No part of it may leave the site unsafe.
pub fn World.apply(edit self, deed: Deed) -> List<Row> {
  var rows = List<Row>()
  match deed {
    :arrive(worker) => @here.add(worker)
    :leave(worker) => @here.swap_remove(worker)
    :lock(worker, point) => {
      @locks.add((worker, point))
      rows.push(@row(point, "{worker} locks"))
    }
    :unlock(worker, point) => {
      @locks.swap_remove((worker, point))
      rows.push(@row(point, "{worker} unlocks"))
    }
    :open(worker, permit) => {
      @open_permits.add(permit)
      rows = @covered_by(permit).map(point => @row(point, "permit {permit} opens"))
      rows.push(@sheet_row(permit, "{worker} opens"))
    }
    :close(worker, permit) => {
      @open_permits.swap_remove(permit)
      rows = @covered_by(permit).map(point => @row(point, "permit {permit} closes"))
      rows.push(@sheet_row(permit, "{worker} closes"))
    }
    :extend(worker, permit, point) => {
      @extensions.push((permit, point))
      rows.push(@row(point, "permit {permit} is extended to it"))
      rows.push(@sheet_row(permit, "{worker} extends it to {point}"))
    }
    :sign_on(worker, permit) => {
      @signed.add((worker, permit))
      rows.push(@sheet_row(permit, "{worker} signs on"))
    }
    :sign_off(worker, permit) => {
      @signed.swap_remove((worker, permit))
      rows.push(@sheet_row(permit, "{worker} signs off"))
    }
    :hand_over(from, to) => {
      for point in @held_by(from) {
        if @locks.add((to, point)) {
          rows.push(@row(point, "{to} locks, taking over from {from}"))
        }
      }

      for permit in @permits_of(from) {
        if @signed.add((to, permit)) {
          rows.push(@sheet_row(permit, "{to} signs on, taking over from {from}"))
        }

        expect @is_safe()
        @signed.swap_remove((from, permit))
        rows.push(@sheet_row(permit, "{from} signs off, handing over to {to}"))
      }

      for point in @held_by(from) {
        expect @is_safe()
        @locks.swap_remove((from, point))
        rows.push(@row(point, "{from} unlocks, handing over to {to}"))
      }

      @here.swap_remove(from)
    }
  }

  expect @is_safe()
  rows
}

fn World.row(self, point: Text, what: Str) -> Row {
  Row { page: :history(point), state: counted(@tags_on(point).size, "lock"), what }
}

fn World.sheet_row(self, permit: Text, what: Str) -> Row {
  Row { page: :sheet(permit), state: counted(@workers_on(permit).size, "worker"), what }
}

fn counted(count: Int, noun: Str) -> Text {
  if count == 1 { "1 {noun}" } else { "{count} {noun}s" }
}

pub fn day_of(minute: Int) -> Int { minute / 1440 + 1 }

pub fn clock_text(minute: Int) -> Text {
  "{(minute / 60 % 24).zero_pad(2)}:{(minute % 60).zero_pad(2)}"
}

fn attempt(deed: Deed) -> Text {
  match deed {
    :arrive(worker) => "{worker} can't come on shift"
    :leave(worker) => "{worker} can't go off shift"
    :lock(worker, point) => "{worker} can't lock {point}"
    :unlock(worker, point) => "{worker} can't unlock {point}"
    :open(worker, permit) => "{worker} can't open {permit}"
    :close(worker, permit) => "{worker} can't close {permit}"
    :extend(worker, permit, point) => "{worker} can't extend {permit} to {point}"
    :sign_on(worker, permit) => "{worker} can't sign on to {permit}"
    :sign_off(worker, permit) => "{worker} can't sign off {permit}"
    :hand_over(from, to) => "{from} can't hand over to {to}"
  }
}

// One order of a script's steps. Each is a crew's position, and a position in that crew's steps.
pub type Sequence = List<(Int, Int)>

pub fn Procedure.step(self, id: (Int, Int)) -> Step { @crews[id.0][id.1] }

fn Procedure.step_ids(self) -> Sequence {
  var ids = List<(Int, Int)>()
  for crew, steps in @crews {
    for at in 0..steps.size { ids.push((crew, at)) }
  }

  ids
}

// Orders 1 and 2.
pub fn Procedure.fixed_orders(self) -> List<Sequence> {
  as_listed = @step_ids().sorted_by(id => (@step(id).minute, id.0, id.1))
  in_reverse = @step_ids().sorted_by(id => (@step(id).minute, -id.0, id.1))
  [as_listed, in_reverse]
}

// Returns every order that keeps to the clock and to each crew's own sequence.
pub fn Procedure.all_orders(self) -> List<Sequence> {
  ids = @step_ids()
  var orders: List<Sequence> = [[]]
  for minute in ids.map(id => @step(id).minute).sorted() {
    due = ids.filter(id => @step(id).minute == minute)
    orders = orders.flat_map(order => {
      left = due.filter(id => not order.has(id))
      left.filter(((crew, at)) => not left.has((crew, at - 1))).map(id => order + [id])
    })
  }

  orders
}

// Whether a step fails in any order. This follows every order a step at a time, and merges those
// that reach the same state, so it can take on scripts that have too many to list.
pub fn Procedure.can_fail(self) -> Bool {
  var states: List<(List<Int>, World)> = [(@crews.map(_ => 0), World { layout: @layout })]
  for minute in @step_ids().map(id => @step(id).minute).sorted() {
    var next_states = List<(List<Int>, World)>()
    for (taken, world) in states {
      for crew, at in taken {
        step = @crews[crew].get(at) else continue
        if step.minute != minute { continue }
        if world.objection(step.deed) is not none { return true }
        var next_taken = copy taken, next_world = copy world
        next_taken[crew] += 1
        _ = next_world.apply(step.deed)
        next_states.push_unique((next_taken, next_world))
      }
    }

    states = next_states
  }

  false
}

fn Procedure.has_shared_minute(self) -> Bool {
  steps = @crews.flat_map(steps => steps)
  steps.any(one => steps.any(other => one.crew != other.crew and one.minute == other.minute))
}

fn Procedure.is_signed_for(self, permit: Text) -> Bool {
  @crews.flat_map(steps => steps).any(step => {
    step.deed is :sign_on(_, name) | :sign_off(_, name) and name == permit
  })
}

// `report` stops before the search of other orders. `failures` has the words for each failed step.
// `lock_owners` has everyone who has a lock on at the end.
pub data Run { report: Text, failures: Map<(Int, Int), Text>, lock_owners: Set<Text> }

pub fn Procedure.run(self, order: Sequence) -> Run {
  var world = World { layout: @layout }
  var rows = List<(Text, Row)>(), failures = Map<(Int, Int), Text>()
  for id in order {
    Step { crew, line_number, minute, deed } = @step(id)
    time = "day {day_of(minute)} {clock_text(minute)}"
    if world.objection(deed) is some(objection) {
      failures[id] = "line {line_number}, {time}, crew {crew}: {attempt(deed)}: {objection.reason}"
      what = "{attempt(deed)} (line {line_number})"
      var pages = objection.points.map(point => Page.history(point))
      if deed is :open(_, name) | :close(_, name) | :sign_on(_, name) | :sign_off(_, name) {
        pages.push(:sheet(name))
      }

      if deed is :extend(_, name, _) { pages.push(:sheet(name)) }
      for page in pages { rows.push((time, Row { page, state: "FAILED", what })) }
    } else {
      for row in world.apply(deed) { rows.push((time, row)) }
    }
  }

  var report = ""
  for point in @layout.points {
    report.add(world.history(point, rows.filter(((_, row)) => row.page == :history(point.name))))
  }

  for permit in @layout.permits.map(permit => permit.name).filter(name => @is_signed_for(name)) {
    report.add(world.sheet(permit, rows.filter(((_, row)) => row.page == :sheet(permit))))
  }

  still_open = world.active()
  if not still_open.is_empty() {
    report.add("Permits still open: {still_open.join(", ")}\n\n")
  }

  if failures.is_empty() {
    report.add("No step failed, out of {order.size}.\n")
  } else {
    report.add("{failures.size} of {counted(order.size, "step")} would have failed:\n")
    for _, failure in failures { report.add("  {failure}\n") }
  }

  Run { report, failures, lock_owners: Set.of(world.locks.map(((worker, _)) => worker)) }
}

// Returns the steps that fail in at least one of the orders.
pub fn Procedure.failing_in(self, orders: [Sequence]) -> Set<(Int, Int)> {
  Set.of(orders.flat_map(order => @run(order).failures.keys()))
}

fn World.history(self, point: Point, rows: [(Text, Row)]) -> Text {
  var text = "{point.name} ({counted(point.holes, "hole")})\n"
  if rows.is_empty() { text.add("  Never locked.\n") }
  text.add(lined_up(rows))
  tags = @tags_on(point.name)
  if not tags.is_empty() { text.add("  Still locked by {tags.join(", ")}.\n") }
  text + "\n"
}

fn World.sheet(self, permit: Text, rows: [(Text, Row)]) -> Text {
  var text = "permit {permit}\n{lined_up(rows)}"
  users = @workers_on(permit)
  if not users.is_empty() { text.add("  Still in use by {users.join(", ")}.\n") }
  text + "\n"
}

fn lined_up(rows: [(Text, Row)]) -> Text {
  var text = ""
  time_width = rows.map(((time, _)) => time.size).max() else 0
  state_width = rows.map(((_, row)) => row.state.size).max() else 0
  for (time, row) in rows {
    text.add("  {time.pad_end(time_width)}  {row.state.pad_end(state_width)}  {row.what}\n")
  }

  text
}

fn Procedure.handover_warnings(self, run: Run) -> List<Text> {
  var warnings = List<Text>()
  for steps in @crews {
    crew = steps.first()?.crew else continue
    stop =
      @timed_lines.filter(line => line.crew == crew).map(line => line.minute).max() else continue
    owners = run.lock_owners.keys().sorted().filter(worker => {
      steps.any(step => step.deed is :lock(name, _) | :hand_over(_, name) and name == worker)
    })

    if @timed_lines.any(line => line.minute - stop > 720) and not owners.is_empty() {
      warnings.push(
        "Warning: crew {crew} stops at day {day_of(stop)} {clock_text(stop)}, "
          + "with locks left on by {owners.join(", ")}. Is a handover missing?\n"
      )
    }
  }

  warnings
}

pub data Output { stdout: Text = "", stderr: Text = "", exit_code: u8 }

// What the command gives when it shows one run, and `tried` has the runs of orders 1 to N.
pub fn Procedure.output(self, shown: Run, tried: [Run]) -> Output {
  if @step_ids().is_empty() {
    return Output { stderr: "lockout: the script has no steps\n", exit_code: 2 }
  }

  var flagged = Set.of(shown.failures.keys()), others = List<Text>()
  for at, run in tried {
    for id, failure in run.failures {
      if flagged.add(id) { others.push("  {failure} (see --order {at + 1})\n") }
    }
  }

  var stdout = copy shown.report
  if @has_shared_minute() {
    stdout.add("\nSome crews act in the same minute. In {counted(tried.size, "order")} tried, ")
    stdout.add(
      if others.is_empty() {
        "no other step failed.\n"
      } else {
        "{counted(others.size, "other step")} failed:\n{others.join("")}"
      }
    )
  }

  if not flagged.is_empty() { return Output { stdout, exit_code: 1 } }

  var warnings = @handover_warnings(shown)
  if tried.size < 3 and @has_shared_minute() {
    warnings.push("Warning: with fewer than 3 tries, a script that can fail may pass.\n")
  }

  if not warnings.is_empty() { stdout.add("\n{warnings.join("")}") }
  Output { stdout, exit_code: 0 }
}
