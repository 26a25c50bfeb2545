// Each of these scripts works in orders 1 and 2. This returns the lines that fail in order 3.
fn failing_lines(crews: Str) -> List<Int> {
  plan = script.parse("point breaker holes 3\npermit pump covers breaker\n{crews}")
  for order in 1..=2 { expect rehearsal.rehearse(plan, order).failures().is_empty() }
  failed = rehearsal.rehearse(plan, 3).failures().keys()
  failed.map(id => plan.crews[id.crew].steps[id.step].line_number)
}

const handover = """
  crew fitters
    06:00 shift ann, cy
    06:10 ann locks breaker
    18:00 shift cy for ann
  """

fn borrower(name: Str) -> Text {
  "\ncrew {name}\n07:00 shift {name}\n18:00 {name} locks breaker\n18:00 {name} unlocks breaker"
}

test "a handover fails if other crews can take the last hole between them" {
  expect failing_lines(handover + borrower("ed")) == []
  expect failing_lines(handover + borrower("ed") + borrower("flo")) == [6]
}

test "two handovers can share one free hole" {
  plan = script.parse("""
    point breaker holes 3
    {handover}
    crew riggers
      06:00 shift ed, flo
      06:10 ed locks breaker
      18:00 shift flo for ed
    """)
  expect find(plan, rehearsal.rehearse(plan).log) is none
}

test "a permit can't open for a moment while another crew has the last lock off" {
  expect failing_lines("""
    crew fitters
      06:00 shift ann
      06:10 ann locks breaker
      18:00 ann unlocks breaker
      18:00 ann locks breaker
    crew riggers
      07:00 shift ed
      18:00 ed opens pump
      18:00 ed closes pump
    """)
    == [10, 11]
}

test "two crews can't both count on the other's lock to keep an open permit safe" {
  expect failing_lines("""
    crew fitters
      06:00 shift ann
      06:10 ann locks breaker
      06:20 ann opens pump
      18:00 ann unlocks breaker
      18:00 ann locks breaker
    crew riggers
      07:00 shift ed
      07:10 ed locks breaker
      18:00 ed unlocks breaker
      18:00 ed locks breaker
    """)
    == [12, 13]
}

test "two crews can't use one permit in the same minute" {
  start = "crew fitters\n06:00 shift ann\n06:10 ann locks breaker\n18:00 ann opens pump\n"
  riggers = "crew riggers\n07:00 shift ed\n"
  painters = "crew painters\n07:00 shift gus\n18:00 gus opens pump"
  expect failing_lines("{start}{riggers}18:00 ed closes pump\n{painters}").first() == 9
  expect failing_lines(
    "{start}18:00 ann closes pump\n{riggers}18:00 ed opens pump\n18:00 ed closes pump"
  ).first() == 10
}
