// Runs a script in the order that it's given, with a task for each crew.
import tasks
import ./desk { Change, Plant }
import ./ranking { Ranks }
import ./script { Script, Step }
import ./site { Refusal, Site }
import ./turns { Line, Ticket, Turns }

pub type Outcome = done(List<Change>) | refused(Refusal)

// `step` is a position in the steps of the crew at position `crew`.
pub data StepId { crew: Size, step: Size }
pub data Entry { id: StepId, outcome: Outcome }

// `log` has an entry for every step, in the order they were taken. `site` is how things ended.
pub data Rehearsal { log: List<Entry>, site: Site }

// Returns the steps that were refused, in order.
pub fn Rehearsal.failures(self) -> Map<StepId, Refusal> {
  claim result.is_empty() == @log.all(entry => entry.outcome is :done(_))

  var failures = Map<StepId, Refusal>()
  for entry in @log {
    if entry.outcome is :refused(refusal) { failures[entry.id] = refusal }
  }

  failures
}

pub fn run(plan: Script, ranks: Ranks) -> Rehearsal {
  with Plant = copy plan.site {
    Rehearsal { log: run_crews(plan, ranks), site: Plant.snapshot() }
  }
}

fn run_crews(plan: Script, ranks: Ranks) -> List<Entry> {
  with Turns = Line.new(plan.crews.size) {
    logs =
      tasks.map_index(plan.crews.size, crew => run_crew(crew, plan.crews[crew].steps, ranks[crew]))

    // These loops move the entries, where `flat_map` and `map` would copy each one.
    var numbered = List<(Int, Entry)>(), entries = List<Entry>()
    for log in take logs { numbered.append(log) }
    numbered.sort_by_int(((turn, _)) => turn)
    for (_, entry) in take numbered { entries.push(entry) }
    entries
  }
}

// A step that's refused changes nothing, and the crew goes on, so that one rehearsal can find
// several faults. Each entry comes with the number of its turn.
fn run_crew(crew: Size, steps: [Step], ranks: [Int]) -> List<(Int, Entry)> {
  var log = List<(Int, Entry)>()
  for at, step in steps {
    turn = turns.wait_for_turn(Ticket { time: step.time, rank: ranks[at], crew })
    outcome = Outcome.done(desk.perform(step.action)) catch refusal { :refused(refusal) }
    log.push((turn, Entry { id: StepId { crew, step: at }, outcome }))
  }

  turns.finish()
  log
}
