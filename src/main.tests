// These tests run the real main on a simulated machine.
import server/scenarios { CommandResult, run_command, start_command, write_file }
import ./drawn
import ./model

const handover = """
  point breaker holes 2
  point spare holes 1
  permit pump covers breaker
  crew fitters
    06:00 shift ann
    06:10 ann locks breaker
    06:20 ann opens pump
    18:00 shift cy for ann
    day 2
    01:00 cy closes pump
    01:10 cy unlocks breaker
    02:00 shift ends
  """

const mistakes = """
  point breaker holes 2
  point valve holes 1
  permit pump covers breaker valve
  crew fitters
    06:00 shift ann, bo, eve
    06:05 ann opens pump
    06:10 ann locks breaker valve breaker
    06:15 bo locks valve
    06:20 bo closes pump
    06:25 ann opens pump pump
    07:00 bo unlocks valve
    07:05 ann unlocks valve
    18:00 shift cy for ann, bo
    18:05 eve locks breaker
    18:10 bo locks breaker
    23:00 shift ends
  """

// This only works if the fitters get there first.
const race = """
  point breaker holes 2
  permit pump covers breaker
  crew fitters
    06:00 shift ann
    06:10 ann locks breaker
  crew riggers
    06:00 shift ed
    06:10 ed opens pump
  """

fn with_tool(scene: fn()) {
  scenarios.run(
    main,
    autostart: false,
    files: [("handover", handover), ("mistakes", mistakes), ("race", race)],
    scene,
  )
}

test "a sound procedure prints each point's history, and exits with 0" with scenarios {
  stdout = """
    breaker (2 holes)
      day 1 06:10  1 lock   ann locks
      day 1 06:20  1 lock   permit pump opens
      day 1 18:00  2 locks  cy locks, taking over from ann
      day 1 18:00  1 lock   ann unlocks, handing over to cy
      day 2 01:00  1 lock   permit pump closes
      day 2 01:10  0 locks  cy unlocks

    spare (1 hole)
      Never locked.

    No step failed, out of 8.

    """
  with_tool(() => {
    expect run_command("handover") == CommandResult { stdout }
    expect run_command("", input: handover) == CommandResult { stdout }
  })
}

test "each step that would have failed is flagged, with exit code 1" with scenarios {
  stdout = """
    breaker (2 holes)
      day 1 06:05  FAILED   ann can't open pump (line 6)
      day 1 06:10  1 lock   ann locks
      day 1 06:10  FAILED   ann can't lock breaker (line 7)
      day 1 06:25  1 lock   permit pump opens
      day 1 18:05  FAILED   eve can't lock breaker (line 14)
      day 1 18:10  2 locks  bo locks
      day 1 23:00  FAILED   bo can't go off shift (line 16)
      Still locked by ann, bo.

    valve (1 hole)
      day 1 06:05  FAILED  ann can't open pump (line 6)
      day 1 06:10  1 lock  ann locks
      day 1 06:15  FAILED  bo can't lock valve (line 8)
      day 1 06:25  1 lock  permit pump opens
      day 1 07:00  FAILED  bo can't unlock valve (line 11)
      day 1 07:05  FAILED  ann can't unlock valve (line 12)
      day 1 18:00  FAILED  ann can't hand over to cy (line 13)
      Still locked by ann.

    Permits still open: pump

    10 of 20 steps would have failed:
      line 6, day 1 06:05, crew fitters: ann can't open pump: there's no lock on breaker, valve
      line 7, day 1 06:10, crew fitters: ann can't lock breaker: they already have a lock on it
      line 8, day 1 06:15, crew fitters: bo can't lock valve: its hasp is full
      line 9, day 1 06:20, crew fitters: bo can't close pump: it isn't open
      line 10, day 1 06:25, crew fitters: ann can't open pump: it's already open
      line 11, day 1 07:00, crew fitters: bo can't unlock valve: no lock on it carries their tag
      line 12, day 1 07:05, crew fitters: ann can't unlock valve: it's the last lock, and permit pump is open
      line 13, day 1 18:00, crew fitters: ann can't hand over to cy: there's no free hole on valve
      line 14, day 1 18:05, crew fitters: eve can't lock breaker: eve isn't on shift
      line 16, day 1 23:00, crew fitters: bo can't go off shift: they still have a lock on breaker

    """
  with_tool(() => {
    expect run_command("mistakes") == CommandResult { exit_code: 1, stdout }
  })
}

test "a step that fails only in another order is flagged, and that order can be shown"
    with scenarios {
  history = """
    breaker (2 holes)
      day 1 06:10  1 lock  ann locks
      day 1 06:10  1 lock  permit pump opens
      Still locked by ann.

    Permits still open: pump

    No step failed, out of 4.

    Some crews act in the same minute.
    """
  failure = "line 8, day 1 06:10, crew riggers: ed can't open pump: there's no lock on breaker"
  with_tool(() => {
    expect run_command("race") == CommandResult {
      exit_code: 1,
      stdout: "{history} In 20 orders tried, 1 other step failed:\n  {failure} (see --order 2)\n",
    }

    expect run_command("race --tries 1")
      == CommandResult { stdout: "{history} In 1 order tried, no other step failed.\n" }
    expect run_command("race --order 2").stdout.contains("would have failed:\n  {failure}\n")
    expect run_command("race --tries 0").exit_code == 2
  })
}

// bo's lock would keep the breaker locked, but there's no hole for cy's. So ann is kept back.
const kept_back = """
  point breaker holes 2
  crew fitters
    06:00 shift ann, bo
    06:10 ann locks breaker
    06:15 bo locks breaker
    18:00 shift bo, cy for ann
    22:00 bo unlocks breaker
    23:00 shift ends
  """

test "a worker whose handover is refused stays past the shift's end, and is reported once"
    with scenarios {
  stdout = """
    breaker (2 holes)
      day 1 06:10  1 lock   ann locks
      day 1 06:15  2 locks  bo locks
      day 1 18:00  FAILED   ann can't hand over to cy (line 6)
      day 1 22:00  1 lock   bo unlocks
      day 1 23:30  0 locks  ann unlocks

    1 of 10 steps would have failed:
      line 6, day 1 18:00, crew fitters: ann can't hand over to cy: there's no free hole on breaker

    """
  with_tool(() => {
    expect run_command("", input: "{kept_back}\n  23:30 ann unlocks breaker\n")
      == CommandResult { exit_code: 1, stdout }
  })
}

test "a worker who was kept back can go once a shift line names them again" {
  (lines, on_shift): (Str, List<Text>) = each(
    ("23:30 ann unlocks breaker\n23:40 shift di", ["ann", "di"]),
    ("23:30 shift di for ann", ["di"]),
    ("23:30 shift ann\n23:40 ann unlocks breaker\n23:50 shift di", ["di"]),
  )
  run = rehearsal.rehearse(script.parse("{kept_back}\n{lines}"))
  expect run.failures().size == 1
  expect run.site.on_shift.keys().sorted() == on_shift
}

// The fitters borrow the breaker's only hole early in their minute, and the riggers late in theirs.
// Few orders bring those together.
const rare_race = """
  point breaker holes 1
  point valve holes 2
  point fuse holes 2
  point fan holes 2
  point belt holes 2
  crew fitters
    06:00 shift ann
    07:00 ann locks breaker
    07:00 ann unlocks breaker
    07:00 ann locks valve fuse fan belt
  crew riggers
    07:00 shift ed, flo, di
    07:00 ed locks valve fuse fan belt breaker
    07:00 ed unlocks breaker
  """

test "a procedure that fails only in a rare order is flagged" with scenarios {
  with_tool(() => {
    run = run_command("", input: rare_race)
    expect run.exit_code == 1
    expect run.stdout.contains("can't lock breaker: its hasp is full (see --order ")
  })
}

// The script is in both sides so that a failure shows it.
fn expect_output(script_text: Str, arguments: Str, expected: model.Output) {
  model.Output { stdout, stderr, exit_code } = expected
  expect (script_text, run_command(arguments, input: script_text))
    == (script_text, CommandResult { exit_code, stdout, stderr })
}

test "a drawn script gets the model's report and exit code" (seed: u64) with scenarios {
  drawn.Drawn { text, procedure } = drawn.draw(seed)
  runs = procedure.fixed_orders().map(order => procedure.run(order))
  with_tool(() => {
    for order in 1..=2 {
      for tries in 1..=2 {
        expected = procedure.output(runs[order - 1], runs[..tries])
        expect_output(text, "--order {order} --tries {tries}", expected)
      }
    }
  })
}

test "a drawn script that's cut off after any line is judged by the steps that are left" (seed: u64)
    with scenarios {
  drawn.Drawn { text, procedure } = drawn.draw_race(seed)
  lines = text.lines()
  with_tool(() => {
    for kept in 0..lines.size {
      crews = procedure.crews.map(steps => steps.filter(step => step.line_number <= kept))
      left = model.Procedure { ..procedure, crews }
      runs = left.fixed_orders().map(order => left.run(order))
      expect_output(lines[..kept].join("\n"), "--tries 2", left.output(runs[0], runs))
    }
  })
}

// The seeds are fixed, since a quick run would draw too few to meet a rare order.
test "a drawn script passes only if it works in every order" with scenarios {
  set_time_limit(120s)
  with_tool(() => {
    for seed in 0..100 {
      drawn.Drawn { text, procedure } = drawn.draw_near_miss(u64(seed))
      exit_code: u8 = if procedure.can_fail() { 1 } else { 0 }
      expect (text, run_command("", input: text).exit_code) == (text, exit_code)
    }
  })
}

// The model doesn't know how order N is shuffled. So this finds which of the script's orders the
// command prints for each N, and works out from those all that the search should say.
test "each order that a report names is the first to give that failure under --order" (
  seed: u64,
  shown_order: u8,
) with scenarios {
  drawn.Drawn { text, procedure } = drawn.draw_race(seed)
  possible = procedure.all_orders().map(order => procedure.run(order))
  with_tool(() => {
    runs = List.filled_by(25, at => {
      printed = run_command("--order {at + 1} --tries 1", input: text).stdout
      run = possible.first_where(run => printed.starts_with(run.report))
      copy run else panic("no order of this script gives this report:\n{text}\n{printed}")
    })

    expect_output(text, "", procedure.output(runs[0], runs[..20]))
    shown = Int(shown_order) % runs.size
    expect_output(text, "--order {shown + 1}", procedure.output(runs[shown], runs[..20]))
    expect_output(text, "--tries 25", procedure.output(runs[0], runs))
  })
}

test "a script that can't be read exits with 2, and isn't rehearsed" with scenarios {
  with_tool(() => {
    expect run_command("x")
      == CommandResult { exit_code: 2, stderr: "lockout: \"x\": no such file or folder\n" }
    expect run_command("", input: "{handover}\n03:00 cy locks fuse") == CommandResult {
      exit_code: 2,
      stderr: "lockout: line 13: no point called fuse is declared above\n",
    }
  })
}

test "a script with no steps is refused, whatever the options" with scenarios {
  input = each(
    "",
    "# Spring shutdown\n\n# 06:00 shift ann\n",
    "point breaker holes 3\npermit pump covers breaker\ncrew fitters\n  day 2\n",
    "point breaker holes 3\ncrew fitters\n  06:00 shift ends\n",
  )
  refused = CommandResult { exit_code: 2, stderr: "lockout: the script has no steps\n" }
  with_tool(() => {
    write_file("plan.txt", input)
    for arguments in ["", "plan.txt", "--order 2 --tries 1", "--order 3"] {
      expect run_command(arguments, input) == refused
    }
  })
}

test "a script with no steps has any other mistake reported first" with scenarios {
  with_tool(() => {
    expect run_command("", input: "point breaker holes 3\npermit pump covers valve\n")
      == CommandResult {
        exit_code: 2,
        stderr: "lockout: line 2: no point called valve is declared above\n",
      }
  })
}

test "one step is enough, even among crews that have none" with scenarios {
  input = "point breaker holes 3\ncrew riggers\ncrew fitters\n  06:00 shift ann\ncrew painters\n"
  stdout = "breaker (3 holes)\n  Never locked.\n\nNo step failed, out of 1.\n"
  with_tool(() => { expect run_command("", input) == CommandResult { stdout } })
}

test "a comment doesn't swallow the lines after it if they end in a bare CR" with scenarios {
  with_tool(() => {
    expect run_command("", input: "# Overhaul\n{mistakes}".replace("\n", "\r")) == CommandResult {
      exit_code: 2,
      stderr: "lockout: line 1: there's a line break here that isn't LF or CR LF\n",
    }
  })
}

test "a report that can't be written exits with 3" with scenarios {
  with_tool(() => {
    process = start_command("handover")
    process.close_output()
    expect process.wait_for_exit(1m) == 3
  })
}

// Changes one byte of a valid script, or cuts the script off there.
test "a damaged script is refused or rehearsed, and never panics" (position: u16, new_byte: u8?) {
  var input = copy each(handover, mistakes, race).bytes
  index = Int(position) % input.size
  if new_byte is some(byte) { input[index] = byte } else { input.truncate(index) }
  plan = script.parse(input) catch _ { return }
  run = rehearsal.rehearse(plan)
  expect report.describe(plan, run, races.search(plan, run, 3)).ends_with("\n")
}
