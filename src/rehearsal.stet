// Runs a script, with a task for each crew.
import random
import tasks
import ./desk { Change, Plant }
import ./hazards { Lead }
import ./script { Script, Step }
import ./site { Refusal, Site }
import ./turns { Line, Ticket, Turns }

// Numbers the ways to interleave the steps that different crews take in the same minute. In order 1
// the crews go as the script lists them, in order 2 they go in reverse, and the rest are shuffles.
pub type Order = Int where it >= 1

// This shuffle is steered into a failure, if order 1 has none and some other order has one.
pub const steered_order = 3

pub type Outcome = done(List<Change>) | refused(Refusal)

// `step` is a position in the steps of the crew at position `crew`.
pub data StepId { crew: Size, step: Size }
pub data Entry { id: StepId, outcome: Outcome }

// `log` has an entry for every step, in the order they were taken. `site` is how things ended.
pub data Rehearsal { log: List<Entry>, site: Site }

// Returns the steps that were refused, in order.
pub fn Rehearsal.failures(self) -> Map<StepId, Refusal> {
  claim result.is_empty() == @log.all(entry => entry.outcome is :done(_))

  var failures = Map<StepId, Refusal>()
  for entry in @log {
    if entry.outcome is :refused(refusal) { failures[entry.id] = refusal }
  }

  failures
}

pub fn rehearse(plan: Script, order: Order = 1) -> Rehearsal {
  with Plant = copy plan.site {
    Rehearsal { log: run_crews(plan, order), site: Plant.snapshot() }
  }
}

fn run_crews(plan: Script, order: Order) -> List<Entry> {
  ranks = if order == steered_order { steered_ranks(plan) } else { ranks_by_crew(plan, order) }
  with Turns = Line.new(plan.crews.size) {
    logs =
      tasks.map_index(plan.crews.size, crew => run_crew(crew, plan.crews[crew].steps, ranks[crew]))

    // These loops move the entries, where `flat_map` and `map` would copy each one.
    var numbered = List<(Int, Entry)>(), entries = List<Entry>()
    for log in take logs { numbered.append(log) }
    numbered.sort_by_int(((turn, _)) => turn)
    for (_, entry) in take numbered { entries.push(entry) }
    entries
  }
}

// A step that's refused changes nothing, and the crew goes on, so that one rehearsal can find
// several faults. Each entry comes with the number of its turn.
fn run_crew(crew: Size, steps: [Step], ranks: [Int]) -> List<(Int, Entry)> {
  var log = List<(Int, Entry)>()
  for at, step in steps {
    turn = turns.wait_for_turn(Ticket { time: step.time, rank: ranks[at], crew })
    outcome = Outcome.done(desk.perform(step.action)) catch refusal { :refused(refusal) }
    log.push((turn, Entry { id: StepId { crew, step: at }, outcome }))
  }

  turns.finish()
  log
}

fn steered_ranks(plan: Script) -> List<List<Int>> {
  var ranks = ranks_by_crew(plan, steered_order)
  first = rehearse(plan, 1)
  if hazards.find(plan, first.log) is some(lead) {
    put_first(edit ranks, plan, lead)
  } else if has_extension(plan) and first.works() and not rehearse(plan, 2).works() {
    return ranks_by_crew(plan, 2)  // This is the one kind of failure that has no lead.
  }

  ranks
}

fn has_extension(plan: Script) -> Bool {
  plan.crews.any(crew => crew.steps.any(step => step.action is :extend(_, _, _)))
}

fn Rehearsal.works(self) -> Bool { @failures().is_empty() }

fn ranks_by_crew(plan: Script, order: Order) -> List<List<Int>> {
  List.filled_by(plan.crews.size, crew => ranks_in(order, crew, plan.crews[crew].steps))
}

// Returns each step's rank among the steps that crews take in its minute.
fn ranks_in(order: Order, crew: Size, steps: [Step]) -> List<Int> {
  if order == 1 { return List.filled(steps.size, Int(crew)) }
  if order == 2 { return List.filled(steps.size, -crew) }

  // Sorting a crew's ranks within each minute makes every order equally likely. Without that, a
  // high rank holds up the crew's later steps, and other crews seldom get between those.
  var rng = random.stream(order, crew)
  var ranks = List.filled_by(steps.size, _ => rng.below(Int.max_value())), start = 0
  for minute in steps.chunks_by(step => step.time) {
    ranks[start..start + minute.size].sort()
    start += minute.size
  }

  ranks
}

// Gives the lead's steps, and their crews' earlier ones in that minute, ranks below any shuffle's.
fn put_first(edit ranks: [List<Int>], plan: Script, lead: Lead) {
  for place, id in lead {
    steps = plan.crews[id.crew].steps
    for at in 0..=id.step {
      if steps[at].time == steps[id.step].time { ranks[id.crew][at] = place - lead.size }
    }
  }
}
