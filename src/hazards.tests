import ./orders

// A crew whose one worker has its name, and comes on shift at 06:00. Each of the lines is a time
// and then what that worker does.
fn crew(name: Str, lines: [Str]) -> Text {
  timed_lines = lines.map(line => "{line[..5]} {name}{line[5..]}\n")
  "crew {name}\n06:00 shift {name}\n{timed_lines.join("")}"
}

// What the search finds, and the lines whose steps fail in orders 2 and 3. A shuffle can fail by
// luck, so only the hazard shows that the search found a clash.
data Findings { hazard: Hazard?, order_2: List<Text>, order_3: List<Text> }

// The script has to work in order 1. The pump's permit doesn't cover the drain, which is declared
// first, so that its history is the first to be searched.
fn examine(crews: [Text]) -> Findings {
  layout = "point drain holes 3\npoint breaker holes 3\npermit pump covers breaker"
  text = "{layout}\n{crews.join("\n")}"
  plan = script.parse(text)
  failing = List.filled_by(3, at => {
    ids = orders.rehearse(plan, at + 1).failures().keys()
    ids.map(id => "{text.lines()[plan.crews[id.crew].steps[id.step].line_number - 1]}")
  })

  expect failing[0] == []
  Findings { hazard: find(plan), order_2: failing[1], order_3: failing[2] }
}

// Order 2 has to work too.
fn Findings.only_in_order_3(self) -> List<Text> {
  expect @order_2 == []
  @order_3
}

// Each pair is a crew's position, and that of a step among the crew's own.
fn lead_of(steps: [(Size, Size)]) -> Hazard {
  :lead(steps.map(id => StepId { crew: id.0, step: id.1 }))
}

const fitters = "crew fitters\n06:00 shift ann, cy\n06:10 ann locks breaker\n18:00 shift cy for ann"

test "a handover fails if other crews can take the last hole between them" {
  ed = crew("ed", ["18:00 locks breaker", "18:00 unlocks breaker"])
  flo = crew("flo", ["18:00 locks breaker", "18:00 unlocks breaker"])
  expect examine([fitters, ed]).only_in_order_3() == []
  expect examine([fitters, ed, flo]).only_in_order_3() == ["18:00 shift cy for ann"]
}

test "two handovers can share one free hole" {
  riggers = "crew riggers\n06:00 shift ed, flo\n06:10 ed locks breaker\n18:00 shift flo for ed"
  expect examine([fitters, riggers]).hazard is none
}

test "a permit can't open for a moment while another crew has the last lock off" {
  ann = crew("ann", ["06:10 locks breaker", "18:00 unlocks breaker", "18:00 locks breaker"])
  ed = crew("ed", ["18:00 opens pump", "18:00 closes pump"])
  expect examine([ann, ed]).only_in_order_3() == ["18:00 ed opens pump", "18:00 ed closes pump"]
}

test "two crews can't both count on the other's lock to keep an open permit safe" {
  ann = crew("ann", [
    "06:10 locks breaker",
    "06:20 opens pump",
    "18:00 unlocks breaker",
    "18:00 locks breaker",
  ])
  ed = crew("ed", ["07:10 locks breaker", "18:00 unlocks breaker", "18:00 locks breaker"])
  expect examine([ann, ed]).only_in_order_3()
    == ["18:00 ed unlocks breaker", "18:00 ed locks breaker"]
}

test "two crews can't both open a permit in a minute when a third closes it" {
  ann = crew("ann", ["06:10 locks breaker", "18:00 opens pump"])
  ed = crew("ed", ["18:00 closes pump"])
  gus = crew("gus", ["18:00 opens pump"])
  expect examine([ann, ed, gus]).only_in_order_3().first() == "18:00 ed closes pump"
}

test "two crews can't each open and close one permit in the same minute" {
  ann = crew("ann", ["06:10 locks breaker", "18:00 opens pump", "18:00 closes pump"])
  ed = crew("ed", ["18:00 opens pump", "18:00 closes pump"])
  expect examine([ann, ed]).only_in_order_3().first() == "18:00 ed opens pump"
}

test "nobody can sign on in a minute when another crew closes the permit and opens it again" {
  ann = crew("ann", [
    "06:10 locks breaker",
    "07:00 opens pump",
    "18:00 closes pump",
    "18:00 opens pump",
  ])
  ed = crew("ed", ["06:10 locks breaker", "18:00 signs on pump", "18:00 signs off pump"])
  expect examine([ann, ed]).only_in_order_3()
    == ["18:00 ed signs on pump", "18:00 ed signs off pump"]
}

test "a crew that's listed first can't sign on while another signs off, closes and opens again" {
  ed = crew("ed", ["06:10 locks breaker", "18:00 signs on pump", "18:00 signs off pump"])
  ann = crew("ann", [
    "06:10 locks breaker",
    "07:00 opens pump",
    "07:10 signs on pump",
    "18:00 signs off pump",
    "18:00 closes pump",
    "18:00 opens pump",
  ])
  expect examine([ed, ann]).only_in_order_3()
    == ["18:00 ed signs on pump", "18:00 ed signs off pump"]
}

test "a sign-on is led ahead of another crew's opening" {
  ann = crew("ann", ["06:10 locks breaker", "18:00 opens pump"])
  ed = crew("ed", ["06:10 locks breaker", "18:00 signs on pump"])
  expect examine([ann, ed]).hazard == lead_of([(1, 2)])
}

test "a closing is led ahead of another crew's sign-off" {
  ed = crew("ed", ["06:10 locks breaker", "08:00 signs on pump", "18:00 signs off pump"])
  ann = crew("ann", ["06:10 locks breaker", "07:00 opens pump", "18:00 closes pump"])
  expect examine([ed, ann]).hazard == lead_of([(1, 3), (0, 3)])
}

test "crews can sign on and off an open permit together" {
  ann = crew("ann", [
    "06:10 locks breaker",
    "07:00 opens pump",
    "18:00 signs on pump",
    "18:00 signs off pump",
  ])
  ed = crew("ed", [
    "06:10 locks breaker",
    "18:00 signs on pump",
    "18:00 signs off pump",
    "18:00 signs on pump",
  ])
  expect examine([ann, ed]).hazard is none
}

test "one crew can open a permit, sign on and off and close it, all in a minute" {
  ann = crew("ann", [
    "06:10 locks breaker",
    "18:00 opens pump",
    "18:00 signs on pump",
    "18:00 signs off pump",
    "18:00 closes pump",
  ])
  expect examine([ann, crew("ed", ["06:10 locks breaker"])]).hazard is none
}

// In the tests of extending, the pump's permit is open before any other crew starts.
const operations =
  "crew operations\n05:00 shift olga\n05:00 olga locks breaker\n05:00 olga opens pump"

const extends = "18:00 extends pump to drain"
const extender = crew("ann", ["07:00 locks drain", extends])

test "a permit can't be extended while another crew has the point's last lock off" {
  ed = crew("ed", ["07:00 locks drain", "18:00 unlocks drain", "18:00 locks drain"])
  found = examine([operations, ed, crew("ann", [extends, "18:00 closes pump"])])
  expect found.only_in_order_3() == ["18:00 ann extends pump to drain"]
  expect found.hazard == lead_of([(1, 2), (2, 1)])
}

test "two crews can't both count on the other's lock at a point that was added earlier" {
  ed = crew("ed", [
    "07:00 locks drain",
    "07:00 extends pump to drain",
    "18:00 unlocks drain",
    "18:00 locks drain",
  ])
  ann = crew("ann", ["07:00 locks drain", "18:00 unlocks drain", "18:00 locks drain"])
  expect examine([operations, ed, ann]).hazard == lead_of([(1, 3), (2, 2)])
}

test "a permit can't be extended in a minute when another crew closes it and opens it again" {
  found = examine([operations, extender, crew("ed", ["18:00 closes pump", "18:00 opens pump"])])
  expect found.only_in_order_3() == ["18:00 ann extends pump to drain"]
  expect found.hazard == lead_of([(2, 1), (1, 2)])
}

test "a lead allows for what was done to a permit before it was extended to the point" {
  ann = crew("ann", [
    "07:00 locks drain",
    "07:00 closes pump",
    "18:00 opens pump",
    extends,
    "18:00 closes pump",
  ])
  ed = crew("ed", ["18:00 opens pump", "18:00 closes pump"])

  // The drain's history only shows that ed opens what ann has closed, but both start by opening it.
  expect examine([operations, ann, ed]).hazard == lead_of([(1, 3), (2, 1)])
}

test "order 3 fails if another crew can be on a permit with no lock on the added point" {
  ed = each(
    crew("ed", ["07:00 locks breaker", "07:00 signs on pump", "18:00 locks drain"]),
    crew("ed", ["07:00 locks breaker", "07:00 signs on pump", "18:00 signs off pump"]),
    crew("ed", ["07:00 locks breaker", "18:00 signs on pump", "18:00 signs off pump"]),
    crew("ed", [
      "07:00 locks breaker drain",
      "07:00 signs on pump",
      "18:00 unlocks drain",
      "18:00 locks drain",
    ]),
  )
  found = examine([operations, ed, extender])
  expect found.hazard == :reversal
  expect found.order_2 != [] and found.order_3 == found.order_2
}

test "a crew that has locked the point first can sign on and off while a permit is extended" {
  ed = crew("ed", [
    "07:00 locks breaker",
    "18:00 locks drain",
    "18:00 signs on pump",
    "18:00 signs off pump",
  ])
  expect examine([operations, ed, extender]).only_in_order_3() == []
}

// A report says `see --order 3`, so which of several clashes that order shows mustn't change.
test "a clash at a point is chosen over an earlier one at a permit, unless that has an extension" {
  signer = crew("ann", ["07:00 locks drain breaker", "18:00 signs on pump", "18:00 signs off pump"])
  others = [crew("ed", ["18:00 closes pump", "18:00 opens pump"])]
    + ["di", "flo", "gus"].map(name => crew(name, ["19:00 locks drain", "19:00 unlocks drain"]))
  expect examine([operations, signer] + others).hazard == lead_of([(4, 1), (5, 1), (3, 1)])
  expect examine([operations, extender] + others).hazard == lead_of([(2, 1), (1, 2)])
}
