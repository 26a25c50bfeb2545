import ./orders

// Each of these scripts works in orders 1 and 2. This returns the lines that fail in order 3.
fn failing_lines(crews: Str) -> List<Int> {
  plan = script.parse("point breaker holes 3\npermit pump covers breaker\n{crews}")
  for order in 1..=2 { expect orders.rehearse(plan, order).failures().is_empty() }
  failed = orders.rehearse(plan, 3).failures().keys()
  failed.map(id => plan.crews[id.crew].steps[id.step].line_number)
}

const handover = """
  crew fitters
    06:00 shift ann, cy
    06:10 ann locks breaker
    18:00 shift cy for ann
  """

fn borrower(name: Str) -> Text {
  "\ncrew {name}\n07:00 shift {name}\n18:00 {name} locks breaker\n18:00 {name} unlocks breaker"
}

test "a handover fails if other crews can take the last hole between them" {
  expect failing_lines(handover + borrower("ed")) == []
  expect failing_lines(handover + borrower("ed") + borrower("flo")) == [6]
}

test "two handovers can share one free hole" {
  plan = script.parse("""
    point breaker holes 3
    {handover}
    crew riggers
      06:00 shift ed, flo
      06:10 ed locks breaker
      18:00 shift flo for ed
    """)
  expect find(plan) is none
}

test "a permit can't open for a moment while another crew has the last lock off" {
  expect failing_lines("""
    crew fitters
      06:00 shift ann
      06:10 ann locks breaker
      18:00 ann unlocks breaker
      18:00 ann locks breaker
    crew riggers
      07:00 shift ed
      18:00 ed opens pump
      18:00 ed closes pump
    """)
    == [10, 11]
}

test "two crews can't both count on the other's lock to keep an open permit safe" {
  expect failing_lines("""
    crew fitters
      06:00 shift ann
      06:10 ann locks breaker
      06:20 ann opens pump
      18:00 ann unlocks breaker
      18:00 ann locks breaker
    crew riggers
      07:00 shift ed
      07:10 ed locks breaker
      18:00 ed unlocks breaker
      18:00 ed locks breaker
    """)
    == [12, 13]
}

test "two crews can't use one permit in the same minute" {
  start = "crew fitters\n06:00 shift ann\n06:10 ann locks breaker\n18:00 ann opens pump\n"
  riggers = "crew riggers\n07:00 shift ed\n"
  painters = "crew painters\n07:00 shift gus\n18:00 gus opens pump"
  expect failing_lines("{start}{riggers}18:00 ed closes pump\n{painters}").first() == 9
  expect failing_lines(
    "{start}18:00 ann closes pump\n{riggers}18:00 ed opens pump\n18:00 ed closes pump"
  ).first() == 10
}

// Each of these crews has its own lock on the breaker, and takes the steps at 18:00.
fn crew_of(name: Str, steps: [Str], earlier: Str = "") -> Text {
  lines = steps.map(step => "18:00 {name} {step} pump\n").join("")
  "crew {name}\n06:00 shift {name}\n06:10 {name} locks breaker\n{earlier}\n{lines}"
}

test "nobody can sign on in a minute when another crew closes the permit and opens it again" {
  expect failing_lines(
    crew_of("ann", ["closes", "opens"], "07:00 ann opens pump")
      + crew_of("ed", ["signs on", "signs off"])
  ) == [13, 14]
}

test "that holds if the signer's crew is listed first, and if the closer has signed off first" {
  expect failing_lines(
    crew_of("ed", ["signs on", "signs off"]) + crew_of(
      "ann",
      ["signs off", "closes", "opens"],
      "07:00 ann opens pump\n07:10 ann signs on pump",
    )
  ) == [7, 8]
}

// Returns what `find` makes of a script that works in order 1.
fn lead_in(crews: Str) -> Hazard? {
  plan = script.parse("point breaker holes 3\npermit pump covers breaker\n{crews}")
  run = orders.rehearse(plan)
  expect run.failures().is_empty()
  find(plan)
}

test "a sign-on is led ahead of another crew's opening, and a closing ahead of a sign-off" {
  expect lead_in(crew_of("ann", ["opens"]) + crew_of("ed", ["signs on"]))
    == :lead([StepId { crew: 1, step: 2 }])
  expect lead_in(
    crew_of("ed", ["signs off"], "08:00 ed signs on pump")
      + crew_of("ann", ["closes"], "07:00 ann opens pump")
  ) == :lead([StepId { crew: 1, step: 3 }, StepId { crew: 0, step: 3 }])
}

test "crews can sign on and off an open permit together, and one crew can do it all in a minute" {
  expect lead_in(
    crew_of("ann", ["signs on", "signs off"], "07:00 ann opens pump")
      + crew_of("ed", ["signs on", "signs off", "signs on"])
  ) is none
  expect lead_in(crew_of("ann", ["opens", "signs on", "signs off", "closes"]) + crew_of("ed", []))
    is none
}

// Each crew takes its steps at 18:00, after the earlier ones, and its one worker has its name.
fn drain_crew(name: Str, steps: [Str], earlier: [Str] = []) -> Text {
  lines = earlier.map(step => "07:00 {name} {step}\n") + steps.map(step => "18:00 {name} {step}\n")
  "crew {name}\n06:00 shift {name}\n{lines.join("")}"
}

// The pump's permit is open at 18:00, and doesn't cover the drain. That's declared first, so its
// history is the first to be searched.
fn drain_plan(crews: Str) -> Script {
  script.parse("""
    point drain holes 3
    point breaker holes 3
    permit pump covers breaker
    crew operations
      05:00 shift olga
      05:00 olga locks breaker
      05:00 olga opens pump
    {crews}
    """)
}

// Returns whether each of orders 1, 2 and 3 works.
fn working_orders(crews: Str) -> List<Bool> {
  plan = drain_plan(crews)
  List.filled_by(3, at => orders.rehearse(plan, at + 1).failures().is_empty())
}

// A shuffle can fail by luck, so this shows whether the search found the clash.
fn drain_lead(crews: Str) -> Hazard? {
  plan = drain_plan(crews)
  find(plan)
}

const extends = "extends pump to drain"

test "a permit can't be extended while another crew has the point's last lock off" {
  crews = drain_crew("ed", ["unlocks drain", "locks drain"], ["locks drain"])
    + drain_crew("ann", [extends, "closes pump"])
  expect working_orders(crews) == [true, true, false]
  expect drain_lead(crews) == :lead([StepId { crew: 1, step: 2 }, StepId { crew: 2, step: 1 }])
}

test "two crews can't both count on the other's lock at a point that was added earlier" {
  relocks: List<Str> = ["unlocks drain", "locks drain"]
  expect drain_lead(
    drain_crew("ed", relocks, ["locks drain", extends])
      + drain_crew("ann", relocks, ["locks drain"])
  ) == :lead([StepId { crew: 1, step: 3 }, StepId { crew: 2, step: 2 }])
}

test "a permit can't be extended in a minute when another crew closes it and opens it again" {
  crews =
    drain_crew("ann", [extends], ["locks drain"]) + drain_crew("ed", ["closes pump", "opens pump"])
  expect working_orders(crews) == [true, true, false]
  expect drain_lead(crews) == :lead([StepId { crew: 2, step: 1 }, StepId { crew: 1, step: 2 }])
}

test "a lead allows for what was done to a permit before it was extended to the point" {
  crews = drain_crew("ann", ["opens pump", extends, "closes pump"], ["locks drain", "closes pump"])
    + drain_crew("ed", ["opens pump", "closes pump"])

  // The drain's history only shows that ed opens what ann has closed, but both start by opening it.
  expect drain_lead(crews) == :lead([StepId { crew: 1, step: 3 }, StepId { crew: 2, step: 1 }])
}

test "order 3 fails if another crew can be on a permit with no lock on the added point" {
  ann = drain_crew("ann", [extends], ["locks drain"])
  ed = each(
    drain_crew("ed", ["locks drain"], ["locks breaker", "signs on pump"]),
    drain_crew("ed", ["signs off pump"], ["locks breaker", "signs on pump"]),
    drain_crew("ed", ["signs on pump", "signs off pump"], ["locks breaker"]),
    drain_crew("ed", ["unlocks drain", "locks drain"], ["locks breaker drain", "signs on pump"]),
  )
  expect working_orders(ed + ann) == [true, false, false]
  expect drain_lead(ed + ann) == :reversal
}

test "a crew that has locked the point first can sign on and off while a permit is extended" {
  expect working_orders(
    drain_crew("ed", ["locks drain", "signs on pump", "signs off pump"], ["locks breaker"])
      + drain_crew("ann", [extends], ["locks drain"])
  ) == [true, true, true]
}

// A report says `see --order 3`, so which of several clashes that order shows mustn't change.
test "a clash at a point is chosen over an earlier one at a permit, unless that has an extension" {
  borrowers = ["di", "flo", "gus"].map(name => {
    "crew {name}\n06:00 shift {name}\n19:00 {name} locks drain\n19:00 {name} unlocks drain\n"
  })

  closer = drain_crew("ed", ["closes pump", "opens pump"])
  signer = drain_crew("ann", ["signs on pump", "signs off pump"], ["locks drain breaker"])
  extender = drain_crew("ann", [extends], ["locks drain breaker"])
  expect drain_lead(signer + closer + borrowers.join("")) == :lead([
    StepId { crew: 4, step: 1 },
    StepId { crew: 5, step: 1 },
    StepId { crew: 3, step: 1 },
  ])
  expect drain_lead(extender + closer + borrowers.join(""))
    == :lead([StepId { crew: 2, step: 1 }, StepId { crew: 1, step: 3 }])
}
