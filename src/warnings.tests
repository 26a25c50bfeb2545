import ./orders

// Returns the warnings for a script in which ann locks the breaker, and these lines follow.
fn warnings_after(lines: Str) -> Text {
  plan = script.parse("""
    point breaker holes 3
    crew fitters
      06:00 shift ann
      06:10 ann locks breaker
    {lines}
    """)
  run = orders.rehearse(plan)
  expect run.failures().is_empty()
  describe(plan, run.site, search: none)
}

fn stops_at(time: Str, names: Str) -> Text {
  "\nWarning: crew fitters stops at {time}, with locks left on by {names}. Is a handover missing?\n"
}

const later_crew = "crew riggers\nday 9\n07:00 shift ed"

test "a crew may stop 12 hours before the script does, but not a minute more" {
  expect warnings_after("crew riggers\n18:10 shift ed") == ""
  expect warnings_after("crew riggers\n18:11 shift ed") == stops_at("day 1 06:10", "ann")
}

test "lines that give no step count, for the crew and for the script, but `day` lines don't" {
  expect warnings_after("23:59 shift ann\ncrew riggers\nday 2\n11:59 shift ends") == ""
  expect warnings_after("23:59 shift ann\ncrew riggers\nday 2\n12:00 shift ends")
    == stops_at("day 1 23:59", "ann")
  expect warnings_after("crew riggers\n07:00 shift ed\nday 9") == ""
}

test "the hours are counted right on the last day that there can be" {
  last_day = Int.max_value()
  riggers = "crew riggers\nday {last_day}\n06:00 shift ed"
  expect warnings_after(riggers) == stops_at("day 1 06:10", "ann")
  expect warnings_after("day {last_day - 1}\n18:00 shift ann\n{riggers}") == ""
}

test "a warning names just those who have a lock on at the end, once each" {
  expect warnings_after("07:00 ann unlocks breaker\n{later_crew}") == ""
  expect warnings_after("07:00 shift cy for ann, bo\ncrew idle\n{later_crew}")
    == stops_at("day 1 07:00", "cy")
  expect warnings_after("07:00 shift cy for ann\n08:00 shift ann for cy\n{later_crew}")
    == stops_at("day 1 08:00", "ann")
}
