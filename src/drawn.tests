// Draws scripts at random, each as its text and as the steps that the model takes it to mean.
// Steps that are drawn blindly nearly all fail, so most are redrawn until the model allows them.
//
// Some tests rely on fixed seeds to meet rare cases. A change to the order in which numbers are
// drawn gives those seeds other scripts, which may not meet them.
import random { Rng }
import ./model { Deed, Layout, Permit, Point, Procedure, Step, TimedLine, World }

pub data Drawn { text: Text, procedure: Procedure }

const point_names: List<Text> = ["valve#2", "breaker", "fuse"]
const permit_names: List<Text> = ["pump", "motor"]

// Each kind adds to the steps of the one before. They're drawn apart, so that each meets its own
// rules often.
pub table Kind | verbs: List<Verb> | holes: List<Int> | coverage: Coverage {
  locking      | locking_verbs     | [1, 2, 2, 3, 9]  | :any_points
  signing      | signing_verbs     | [2, 3, 4, 9, 9]  | :any_points
  extending    | extending_verbs   | [2, 3, 4, 9, 9]  | :one_point
}

// What the permits cover at first: any of a script's points, or just one of the three.
type Coverage = any_points | one_point

type Verb = lock | unlock | open | close | sign_on | sign_off | extend

// A verb is listed more than once to be drawn more often.
const locking_verbs: List<Verb> = [:lock, :lock, :unlock, :unlock, :open, :open, :close]
const signing_verbs: List<Verb> = locking_verbs + [:close, :sign_on, :sign_on, :sign_on, :sign_off]
const extending_verbs: List<Verb> = signing_verbs + [:extend, :extend, :extend]

table Crew | workers: List<Text> {
  riggers  | ["ed", "flo", "di"]
  fitters  | ["bo", "ann", "cy"]
  painters | ["gus", "Ann", "hal"]
}

// `roster` has the workers on the crew's latest shift line, which may be this one.
data Line { crew: Crew, minute: Int, words: Text, deeds: List<Deed>, roster: List<Text> }

// A script that's still being drawn. `world` is how things stand after its lines, taken in turn.
type Draft { kind: Kind, crews: List<Crew>, world: World, lines: List<Line> = [], minute: Int }

pub fn draw(seed: u64, kind: Kind) -> Drawn {
  var rng = random.new(seed)
  var draft = Draft.new(edit rng, kind, pick(edit rng, [1, 2, 2, 3, 3]))
  mistakes_in_ten = pick(edit rng, [0, 0, 1, 4])
  shared_in_ten = pick(edit rng, [0, 3, 7])
  for _ in 0..rng.below(40) {
    if rng.below(10) >= shared_in_ten {
      draft.minute += pick(edit rng, [1, 1, 1, 9, 60, 1440, 6000])
    }

    draft.add_line(edit rng, mistakes_in_ten)
  }

  write(edit rng, draft.world.layout, draft.crews, draft.lines)
}

// Draws a script with few enough orders to try them all. At most five of its steps are in the one
// or two minutes that crews may share, and the steps after those can depend on how they went.
pub fn draw_race(seed: u64, kind: Kind) -> Drawn {
  var rng = random.new(seed)
  var draft = Draft.new(edit rng, kind, pick(edit rng, [2, 3]))
  draft.add_quiet_lines(edit rng, 8)
  step_limits: List<List<Int>> = [[5], [5], [3, 2]]
  for step_limit in pick(edit rng, step_limits) {
    draft.minute += 1
    for _ in 0..10 {
      var next = copy draft
      next.add_line(edit rng, 1)
      step_count =
        next.lines.filter(line => line.minute == next.minute).sum(line => line.deeds.size)
      if step_count <= step_limit { draft = next }
    }

    draft.add_quiet_lines(edit rng, rng.below(3))
  }

  write(edit rng, draft.world.layout, draft.crews, draft.lines)
}

// Draws a script with busy minutes, which works in orders 1 and 2. It works in every order but for
// its last lines, so if it fails at all, it tends to be in few of them.
pub fn draw_near_miss(seed: u64, kind: Kind) -> Drawn {
  var rng = random.new(seed)
  var draft = Draft.new(edit rng, kind, pick(edit rng, [2, 2, 3]))
  draft.add_quiet_lines(edit rng, 8)
  draft.minute += 1
  safe_tries = rng.below(16)
  for at in 0..safe_tries + 30 {
    var next = copy draft
    if rng.below(12) == 0 { next.minute += 1 }
    next.add_burst(edit rng)
    drawn = write(edit rng, next.world.layout, next.crews, next.lines)
    if not drawn.procedure.failing_in(drawn.procedure.fixed_orders()).is_empty() { continue }
    can_fail = drawn.procedure.can_fail()
    if at < safe_tries and not can_fail { draft = next }
    if at >= safe_tries and can_fail { return drawn }
  }

  write(edit rng, draft.world.layout, draft.crews, draft.lines)
}

fn Draft.new(edit rng: Rng, kind: Kind, crew_count: Int) -> Draft {
  var draft = Draft {
    kind,
    crews: copy Crew.all[..crew_count],
    world: World { layout: draw_layout(edit rng, kind) },
    minute: pick(edit rng, [0, 360, 1435]),
  }

  if kind != :locking { draft.add_isolation(edit rng) }
  draft
}

// Each crew comes on shift and locks what it can, since nobody could sign on without that. Where
// permits will be extended, it skips some points, so that an extension can find one unsafe.
fn Draft.add_isolation(edit self, edit rng: Rng) {
  for crew in copy @crews {
    worker = pick(edit rng, crew.workers)
    @add_if_allowed(crew, :arrive(worker), [worker])
    for point in @world.layout.points.map(point => point.name) {
      if @kind == :extending and rng.below(3) == 0 { continue }
      @add_if_allowed(crew, :lock(worker, point), [worker])
    }

    permit = pick(edit rng, permit_names)
    @add_if_allowed(crew, :open(worker, permit), [worker])
    @minute += 1
  }
}

fn Draft.add_if_allowed(edit self, crew: Crew, deed: Deed, roster: [Text]) {
  if take_steps(edit @world, [deed]) { @lines.push(line_of(crew, @minute, [deed], roster)) }
}

fn Draft.add_line(edit self, edit rng: Rng, mistakes_in_ten: Int) {
  crew = pick(edit rng, @crews)
  earlier = @lines.filter(line => line.crew == crew)
  is_careless = rng.below(10) < mistakes_in_ten
  for _ in 0..10 {
    line = draw_line(edit rng, @kind, @world.layout, crew, @minute, earlier)
    var next = copy @world
    if take_steps(edit next, line.deeds) or is_careless {
      @world = next
      @lines.push(line)
      return
    }
  }
}

// Adds a line or two, and then often undoes the first, since a crew that has put things back only
// gets in another's way in the orders that interrupt it.
fn Draft.add_burst(edit self, edit rng: Rng) {
  start = @lines.size
  for _ in 0..pick(edit rng, [1, 1, 2]) { @add_line(edit rng, 0) }
  first = copy @lines.get(start) else return
  if rng.below(4) == 0 { return }

  roster = copy @lines.last_where(line => line.crew == first.crew)?.roster else []
  for deed in reverse first.deeds {
    undoing: Deed = match deed {
      :lock(worker, point) => :unlock(worker, point)
      :unlock(worker, point) => :lock(worker, point)
      :open(worker, permit) => :close(worker, permit)
      :close(worker, permit) => :open(worker, permit)
      :sign_on(worker, permit) => :sign_off(worker, permit)
      :sign_off(worker, permit) => :sign_on(worker, permit)
      :arrive(_) | :leave(_) | :extend(_, _, _) | :hand_over(_, _) => continue
    }

    _ = take_steps(edit @world, [undoing])
    @lines.push(line_of(first.crew, @minute, [undoing], roster))
  }
}

// Each line has a minute to itself.
fn Draft.add_quiet_lines(edit self, edit rng: Rng, count: Int) {
  for _ in 0..count {
    @minute += 1
    @add_line(edit rng, 0)
  }
}

fn pick<T: Copy>(edit rng: Rng, choices: [T]) -> T { choices[rng.below(choices.size)] }

// Returns at least one of the names, in any order.
fn pick_some(edit rng: Rng, names: [Text]) -> List<Text> {
  var shuffled = copy names
  rng.shuffle(edit shuffled)
  shuffled.truncate(1 + rng.below(names.size))
  shuffled
}

fn draw_layout(edit rng: Rng, kind: Kind) -> Layout {
  (points, coverable) = draw_points(edit rng, kind.coverage)
  Layout {
    points: points.map(name => Point { name, holes: pick(edit rng, kind.holes) }),
    permits: permit_names.map(name => Permit { name, covers: pick_some(edit rng, coverable) }),
  }
}

// Returns the points to declare, and those of them that a permit may start with.
fn draw_points(edit rng: Rng, coverage: Coverage) -> (List<Text>, List<Text>) {
  picked = pick_some(edit rng, point_names)
  match coverage {
    :any_points => (picked, picked)
    :one_point => {
      var points = picked + point_names.filter(name => not picked.has(name))
      rng.shuffle(edit points)
      (points, [picked[0]])
    }
  }
}

// Returns whether the model allowed all of them.
fn take_steps(edit world: World, deeds: [Deed]) -> Bool {
  var are_all_allowed = true
  for deed in deeds {
    if world.objection(deed) is none { _ = world.apply(deed) } else { are_all_allowed = false }
  }

  are_all_allowed
}

// `earlier` has the crew's lines so far.
fn draw_line(
  edit rng: Rng,
  kind: Kind,
  layout: Layout,
  crew: Crew,
  minute: Int,
  earlier: [Line],
) -> Line {
  roster = copy earlier.last()?.roster else []
  known = crew.workers.filter(worker => earlier.any(line => line.roster.has(worker)))
  if known.is_empty() or rng.below(5) == 0 {
    return draw_shift(edit rng, crew, minute, roster, known)
  }

  worker = pick(edit rng, known)
  line_of(crew, minute, draw_deeds(edit rng, pick(edit rng, kind.verbs), worker, layout), roster)
}

fn draw_deeds(edit rng: Rng, verb: Verb, worker: Text, layout: Layout) -> List<Deed> {
  points = layout.points.map(point => point.name)
  match verb {
    :lock => pick_targets(edit rng, points).map(point => Deed.lock(worker, point))
    :unlock => pick_targets(edit rng, points).map(point => Deed.unlock(worker, point))
    :open => pick_targets(edit rng, permit_names).map(permit => Deed.open(worker, permit))
    :close => pick_targets(edit rng, permit_names).map(permit => Deed.close(worker, permit))
    :sign_on => pick_targets(edit rng, permit_names).map(permit => Deed.sign_on(worker, permit))
    :sign_off => pick_targets(edit rng, permit_names).map(permit => Deed.sign_off(worker, permit))
    :extend => {
      permit = pick(edit rng, permit_names)
      pick_targets(edit rng, point_names).map(point => Deed.extend(worker, permit, point))
    }
  }
}

// Returns one of the names or two, which may be the same.
fn pick_targets(edit rng: Rng, names: [Text]) -> List<Text> {
  List.filled_by(pick(edit rng, [1, 1, 2]), _ => pick(edit rng, names))
}

// The deeds may only differ in their targets.
fn line_of(crew: Crew, minute: Int, deeds: [Deed], roster: [Text]) -> Line {
  targets = deeds.map(deed => wording(deed).1)
  words = "{wording(deeds[0]).0} {targets.join(" ")}"
  Line { crew, minute, words, deeds: copy deeds, roster: copy roster }
}

// Returns the words that come before a deed's target, and that target.
fn wording(deed: Deed) -> (Text, Text) {
  match deed {
    :arrive(worker) => ("shift", worker)
    :lock(worker, point) => ("{worker} locks", point)
    :unlock(worker, point) => ("{worker} unlocks", point)
    :open(worker, permit) => ("{worker} opens", permit)
    :close(worker, permit) => ("{worker} closes", permit)
    :sign_on(worker, permit) => ("{worker} signs on", permit)
    :sign_off(worker, permit) => ("{worker} signs off", permit)
    :extend(worker, permit, point) => ("{worker} extends {permit} to", point)
    :leave(_) | :hand_over(_, _) => panic("draw_shift words a whole change of shift")
  }
}

fn draw_shift(edit rng: Rng, crew: Crew, minute: Int, before: [Text], known: [Text]) -> Line {
  var roster = pick_some(edit rng, crew.workers)
  if rng.below(8) == 0 { roster.clear() }

  var entries = List<Text>(), handovers = List<Deed>(), replaced = List<Text>()
  for worker in roster {
    outgoing = known.filter(other => {
      not roster.has(other) and not replaced.has(other) and rng.below(3) > 0
    })

    if outgoing.is_empty() { entries.push(worker) }
    for other in outgoing {
      entries.push("{worker} for {other}")
      handovers.push(:hand_over(other, worker))
      replaced.push(other)
    }
  }

  newcomers = roster.filter(worker => not before.has(worker))
  leavers = before.filter(worker => not roster.has(worker) and not replaced.has(worker))
  deeds = newcomers.map(it => Deed.arrive(it)) + handovers + leavers.map(it => Deed.leave(it))
  listed = entries.join(pick(edit rng, [", ", ",", " , "]))
  words = "shift {if roster.is_empty() { "ends" } else { listed }}"
  Line { crew, minute, words, deeds, roster }
}

fn write(edit rng: Rng, layout: Layout, crews: [Crew], lines: [Line]) -> Drawn {
  var text = layout.points.map(point => "point {point.name} holes {point.holes}")
  for permit in layout.permits {
    text.push("permit {permit.name} covers {permit.covers.join(" ")}")
  }

  var procedure = Procedure { layout, crews: [], timed_lines: [] }
  for crew in crews {
    text.push("crew {crew.name}")
    var day = 1, steps = List<Step>()
    for line in lines.filter(line => line.crew == crew) {
      if rng.below(8) == 0 { text.push(pick(edit rng, ["", "# 06:00 shift ends"])) }
      if model.day_of(line.minute) > day {
        day = model.day_of(line.minute)
        text.push("day {day}")
      }

      time = model.clock_text(line.minute).trim_prefix(pick(edit rng, ["", "0"]))
      comment = pick(edit rng, ["", "", " # fuse"])
      text.push("{pick(edit rng, ["", "  ", "\t"])}{time} {line.words}{comment}")
      timed_line = TimedLine { crew: crew.name, line_number: text.size, minute: line.minute }
      procedure.timed_lines.push(timed_line)
      for deed in line.deeds {
        steps.push(Step { crew: crew.name, line_number: text.size, minute: line.minute, deed })
      }
    }

    procedure.crews.push(steps)
  }

  line_end = pick(edit rng, ["\n", "\r\n"])
  Drawn { text: text.join(line_end) + pick(edit rng, ["", line_end]), procedure }
}

fn drawn_outputs(kind: Kind) -> List<model.Output> {
  List.filled_by(100, seed => {
    procedure = draw(u64(seed), kind).procedure
    runs = procedure.fixed_orders().map(order => procedure.run(order))
    procedure.output(runs[0], runs)
  })
}

// Without this, the tests that draw scripts could pass and never reach a rule.
test "drawn scripts meet every refusal, and some are sound or only fail in another order" {
  outputs = drawn_outputs(:locking)
  for words in [
    "isn't on shift",
    "they already have a lock on it",
    "its hasp is full",
    "no lock on it carries their tag",
    "it's the last lock",
    "it's already open",
    "there's no lock on",
    "it isn't open",
    "they still have a lock on",
    "there's no free hole on",
  ] {
    expect outputs.any(output => output.stdout.contains(words))
  }

  unflagged = outputs.filter(output => output.stdout.contains("No step failed"))
  expect unflagged.any(output => output.exit_code == 1)
  expect unflagged.any(output => output.exit_code == 0 and output.stdout.contains("taking over"))
}

test "drawn scripts that sign meet each of its refusals, and hand permits over" {
  outputs = drawn_outputs(:signing)
  for words in [
    "can't sign on to pump: it isn't open",
    "they're already signed on",
    "they have no lock on",
    "they aren't signed on",
    "they're signed on to",
    "it's still in use by",
    "signs on, taking over from",
    "2 workers",
  ] {
    expect outputs.any(output => output.stdout.contains(words))
  }
}

test "drawn scripts that extend meet each of its refusals, and some are sound" {
  outputs = drawn_outputs(:extending)
  refusals = outputs.flat_map(output => {
    output.stdout.lines().filter(line => line.contains("can't extend")).map(line => "{line}")
  })

  for words in [
    "isn't on shift",
    "it isn't open",
    "it already covers",
    "there's no lock on",
    "is signed on and has no lock on",
  ] {
    expect refusals.any(line => line.contains(words))
  }

  expect outputs.any(output => output.exit_code == 0 and output.stdout.contains("extends it to"))
}

test "some drawn scripts that leave locks on are warned of a missing handover, and some aren't" {
  outputs = drawn_outputs(each(Kind.all))
  locked =
    outputs.filter(output => output.exit_code == 0 and output.stdout.contains("Still locked"))
  expect 0 < locked.count(output => output.stdout.contains("handover missing")) < locked.size
}

test "some drawn races have a step that fails in neither order 1 nor order 2, but in another" {
  kind = each(Kind.all)
  expect any seed in 0..100 {
    procedure = draw_race(u64(seed), kind).procedure
    procedure.failing_in(procedure.all_orders()) != procedure.failing_in(procedure.fixed_orders())
  }
}

test "the model's two ways of trying every order agree" (seed: u64) {
  procedure = draw_race(seed, each(Kind.all)).procedure
  expect procedure.can_fail() == not procedure.failing_in(procedure.all_orders()).is_empty()
}

test "about half of the drawn near misses can fail" {
  kind = each(Kind.all)
  expect 15
    <= List
      .filled_by(50, seed => u64(seed))
      .count(seed => draw_near_miss(seed, kind).procedure.can_fail())
    <= 35
}
