import ./drawn { Drawn, Kind }

// Returns the line and the first failing order of each race, or none if there was no search.
fn races_in(text: Str, order_count: Order) -> List<(Int, Int)>? {
  plan = script.parse(text) catch problem { panic("{problem.message}") }
  found = try search(plan, orders.rehearse(plan), order_count)
  found.races.map((id, race) => (plan.crews[id.crew].steps[id.step].line_number, Int(race.order)))
}

// The fitters' handover needs the one free hole, which the riggers borrow for a moment.
fn borrowed_hole(time: Str) -> Text {
  """
    point breaker holes 2
    crew fitters
      06:00 shift ann, cy
      06:10 ann locks breaker
      18:00 shift cy for ann
    crew riggers
      07:00 shift ed
      {time} ed locks breaker
      {time} ed unlocks breaker
    """
}

test "a shuffle finds a step that only fails between two of another crew's" {
  expect races_in(borrowed_hole("18:00"), 2) == []
  expect races_in(borrowed_hole("18:00"), 20) is some([(5, order)]) and order > 2
}

// This has seven orders, and the handover fails only between the riggers' last two steps.
const late_borrowed_hole = """
  point breaker holes 2
  point valve holes 1
  point fuse holes 1
  crew fitters
    06:00 shift ann, cy
    06:10 ann locks breaker
    18:00 shift cy for ann
  crew riggers
    07:00 shift ed
    18:00 ed locks valve fuse
    18:00 ed unlocks valve fuse
    18:00 ed locks breaker
    18:00 ed unlocks breaker
  """

test "a race late in a crew's busy minute is found in the usual number of tries" {
  expect races_in(late_borrowed_hole, 20) is some([(7, _)])
}

test "each order is about as likely as any other" {
  plan = script.parse(late_borrowed_hole)
  var counts = Map<List<StepId>, Int>()
  for order in 3..1403 {
    counts.increment(orders.rehearse(plan, order).log.map(entry => entry.id))
  }

  expect counts.size == 7 and counts.all((_, count) => 150 <= count <= 250)
}

test "crews that never share a minute need no search" {
  expect races_in(borrowed_hole("17:59"), 20) is none
}

test "a step that has already failed isn't reported again" {
  expect races_in("{borrowed_hole("18:00")}\n19:00 ed unlocks breaker", 2) == []
}

fn position(id: StepId) -> (Int, Int) { (id.crew, id.step) }

// Five steps of three crews have at most 30 orders, so this many shuffles should meet them all.
const enough_orders = 700

test "the shuffles reach every order of a small script, and no other" (seed: u64) {
  Drawn { text, procedure } = drawn.draw_race(seed, each(Kind.all))
  plan = script.parse(text)
  reached = List.filled_by(enough_orders, at => {
    orders.rehearse(plan, at + 1).log.map(entry => position(entry.id))
  })

  expect Set.of(reached) == Set.of(procedure.all_orders())
}

test "a long search flags just the steps that fail in some order" (seed: u64, shown_order: Order) {
  Drawn { text, procedure } = drawn.draw_race(seed, each(Kind.all))
  plan = script.parse(text)
  shown = orders.rehearse(plan, shown_order)
  found = search(plan, shown, enough_orders)?.races else Map()
  flagged = (shown.failures().keys() + found.keys()).map(position)
  expect (text, flagged.sorted())
    == (text, procedure.failing_in(procedure.all_orders()).keys().sorted())
}

fn is_flagged(plan: Script, order_count: Order) -> Bool {
  shown = orders.rehearse(plan)
  found = search(plan, shown, order_count)?.races else Map()
  not shown.failures().is_empty() or not found.is_empty()
}

test "three tries flag a script if any order of it fails" (seed: u64) {
  kind = each(Kind.all)
  for Drawn { text, procedure } in [drawn.draw_near_miss(seed, kind), drawn.draw_race(seed, kind)] {
    expect (text, is_flagged(script.parse(text), 3)) == (text, procedure.can_fail())
  }
}

// The seeds are fixed, since a quick run would draw too few to meet each kind of clash.
test "order 3 of a script that extends fails if order 1 works and any other doesn't" {
  set_time_limit(120s)
  for seed in 0..300 {
    Drawn { text, procedure } = drawn.draw_race(u64(seed), :extending)
    plan = script.parse(text)
    if not orders.rehearse(plan).failures().is_empty() { continue }
    expect (text, orders.rehearse(plan, 3).failures().is_empty())
      == (text, not procedure.can_fail())
  }
}
