import ./orders { Order, rehearse }
import ./samples { kept_back }

// The riggers work under the fitters' locks, right through the fitters' change of shift.
const overhaul = """
  point breaker holes 3
  point valve holes 2
  permit pump covers breaker valve
  crew riggers
    07:00 shift ed
    07:00 ed opens pump
    18:00 ed locks breaker
    18:00 ed unlocks breaker
    day 2
    01:00 ed closes pump
  crew idle
  crew fitters
    06:00 shift ann, bo
    06:10 ann locks breaker
    06:10 bo locks valve
    18:00 shift cy for ann, di for bo
    23:00 cy unlocks breaker
    day 2
    02:00 di unlocks valve
  """

fn lines_of(plan: Script, log: [Entry]) -> List<Int> {
  log.map(entry => plan.crews[entry.id.crew].steps[entry.id.step].line_number)
}

fn are_permitted_points_locked() -> Bool {
  now = Plant.snapshot()
  now.permits.all(permit => {
    not permit.is_open or permit.covers.all(point => not now.points[point].locks.is_empty())
  })
}

test "steps are taken in order of time, and a refused one doesn't stop its crew" {
  plan = script.parse(overhaul)
  rehearsal = rehearse(plan)
  expect lines_of(plan, rehearsal.log) == [13, 13, 14, 15, 5, 6, 7, 8, 16, 16, 16, 16, 17, 10, 19]
  expect lines_of(plan, rehearsal.log.filter(entry => entry.outcome is :refused(_))) == [17]
  expect rehearsal.site.points.map(point => point.locks.keys()) == [["cy"], []]
}

test "however the tasks are scheduled, permitted points stay locked and the log is the same" {
  plan = script.parse(overhaul)
  order: Order = each(1, 2, 3)
  expected = rehearse(plan, order).log
  with Plant = copy plan.site {
    log = always(
      are_permitted_points_locked,
      () => simulate(() => run_crews(plan, orders.ranks_in(plan, order))),
    )
    expect log == expected
  }
}

test "a script with no crews has an empty log" { expect rehearse(script.parse("")).log.is_empty() }

test "every order takes each step once, keeping to the clock and to each crew's own sequence" (
  order: Order,
) {
  plan = script.parse(overhaul)
  ids = rehearse(plan, order).log.map(entry => entry.id)
  expect ids.map(id => plan.crews[id.crew].steps[id.step].time).is_sorted()
  for at, crew in plan.crews {
    expect ids.filter(id => id.crew == at).map(id => Int(id.step))
      == List.filled_by(crew.steps.size, step => step)
  }
}

test "a worker who was kept back can go once a shift line names them again" {
  (lines, on_shift): (Str, List<Text>) = each(
    ("23:30 ann unlocks breaker\n23:40 shift di", ["ann", "di"]),
    ("23:30 shift di for ann", ["di"]),
    ("23:30 shift ann\n23:40 ann unlocks breaker\n23:50 shift di", ["di"]),
  )
  run = rehearse(script.parse("{kept_back}\n{lines}"))
  expect run.failures().size == 1
  expect run.site.on_shift.keys().sorted() == on_shift
}
