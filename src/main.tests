// These tests run the real main on a simulated machine.
import server/scenarios { CommandResult, run_command, start_command }
import ./samples { handover, kept_back, mistakes, race }

pub const few_tries = "Warning: with fewer than 3 tries, a script that can fail may pass.\n"

// The scene's machine has three of the samples as files.
pub fn with_tool(scene: fn()) {
  scenarios.run(
    main,
    autostart: false,
    files: [("handover", handover), ("mistakes", mistakes), ("race", race)],
    scene,
  )
}

// Runs one command, on a machine of its own.
pub fn run_tool(arguments: Str, input: Str = "") -> CommandResult {
  var outcome: CommandResult? = none
  with_tool(() => { outcome = run_command(arguments, input) })
  outcome else panic("the scene always runs")
}

pub fn expect_pass(input: Str, stdout: Str, arguments: Str = "") {
  expect run_tool(arguments, input) == CommandResult { stdout }
}

pub fn expect_flagged(input: Str, stdout: Str, arguments: Str = "") {
  expect run_tool(arguments, input) == CommandResult { exit_code: 1, stdout }
}

pub fn expect_mistake(input: Str, problem: Str) {
  expect run_tool("", input) == CommandResult { exit_code: 2, stderr: "lockout: {problem}\n" }
}

test "a sound procedure prints each point's history, and exits with 0" with scenarios {
  stdout = """
    breaker (2 holes)
      day 1 06:10  1 lock   ann locks
      day 1 06:20  1 lock   permit pump opens
      day 1 18:00  2 locks  cy locks, taking over from ann
      day 1 18:00  1 lock   ann unlocks, handing over to cy
      day 2 01:00  1 lock   permit pump closes
      day 2 01:10  0 locks  cy unlocks

    spare (1 hole)
      Never locked.

    No step failed, out of 8.

    """
  expect run_tool("handover") == CommandResult { stdout }
  expect_pass(handover, stdout)
}

test "each step that would have failed is flagged, with exit code 1" with scenarios {
  stdout = """
    breaker (2 holes)
      day 1 06:05  FAILED   ann can't open pump (line 6)
      day 1 06:10  1 lock   ann locks
      day 1 06:10  FAILED   ann can't lock breaker (line 7)
      day 1 06:25  1 lock   permit pump opens
      day 1 18:05  FAILED   eve can't lock breaker (line 14)
      day 1 18:10  2 locks  bo locks
      day 1 23:00  FAILED   bo can't go off shift (line 16)
      Still locked by ann, bo.

    valve (1 hole)
      day 1 06:05  FAILED  ann can't open pump (line 6)
      day 1 06:10  1 lock  ann locks
      day 1 06:15  FAILED  bo can't lock valve (line 8)
      day 1 06:25  1 lock  permit pump opens
      day 1 07:00  FAILED  bo can't unlock valve (line 11)
      day 1 07:05  FAILED  ann can't unlock valve (line 12)
      day 1 18:00  FAILED  ann can't hand over to cy (line 13)
      Still locked by ann.

    Permits still open: pump

    10 of 20 steps would have failed:
      line 6, day 1 06:05, crew fitters: ann can't open pump: there's no lock on breaker, valve
      line 7, day 1 06:10, crew fitters: ann can't lock breaker: they already have a lock on it
      line 8, day 1 06:15, crew fitters: bo can't lock valve: its hasp is full
      line 9, day 1 06:20, crew fitters: bo can't close pump: it isn't open
      line 10, day 1 06:25, crew fitters: ann can't open pump: it's already open
      line 11, day 1 07:00, crew fitters: bo can't unlock valve: no lock on it carries their tag
      line 12, day 1 07:05, crew fitters: ann can't unlock valve: it's the last lock, and permit pump is open
      line 13, day 1 18:00, crew fitters: ann can't hand over to cy: there's no free hole on valve
      line 14, day 1 18:05, crew fitters: eve can't lock breaker: eve isn't on shift
      line 16, day 1 23:00, crew fitters: bo can't go off shift: they still have a lock on breaker

    """
  expect run_tool("mistakes") == CommandResult { exit_code: 1, stdout }
}

test "a worker whose handover is refused stays past the shift's end, and is reported once"
    with scenarios {
  stdout = """
    breaker (2 holes)
      day 1 06:10  1 lock   ann locks
      day 1 06:15  2 locks  bo locks
      day 1 18:00  FAILED   ann can't hand over to cy (line 6)
      day 1 22:00  1 lock   bo unlocks
      day 1 23:30  0 locks  ann unlocks

    1 of 10 steps would have failed:
      line 6, day 1 18:00, crew fitters: ann can't hand over to cy: there's no free hole on breaker

    """
  expect_flagged("{kept_back}\n  23:30 ann unlocks breaker\n", stdout)
}

test "a report that can't be written exits with 3" with scenarios {
  with_tool(() => {
    process = start_command("handover")
    process.close_output()
    expect process.wait_for_exit(1m) == 3
  })
}

test "each crew that stops early with locks on gets a warning, and the script passes"
    with scenarios {
  input = """
    point breaker holes 4
    point valve holes 2
    permit seal covers breaker
    crew welders
      19:00 shift wes
      19:19 wes locks breaker
    crew fitters
      06:00 shift bo, ann
      06:05 bo locks breaker
      06:10 ann locks breaker valve
    crew painters
      05:00 shift pat
    crew riggers
      day 2
      07:00 shift ed
      07:10 ed locks breaker
      07:15 ed opens seal
      07:20 shift ed
    """
  stdout = """
    breaker (4 holes)
      day 1 06:05  1 lock   bo locks
      day 1 06:10  2 locks  ann locks
      day 1 19:19  3 locks  wes locks
      day 2 07:10  4 locks  ed locks
      day 2 07:15  4 locks  permit seal opens
      Still locked by ann, bo, ed, wes.

    valve (2 holes)
      day 1 06:10  1 lock  ann locks
      Still locked by ann.

    Permits still open: seal

    No step failed, out of 11.

    Warning: crew welders stops at day 1 19:19, with locks left on by wes. Is a handover missing?
    Warning: crew fitters stops at day 1 06:10, with locks left on by ann, bo. Is a handover missing?

    """
  expect_pass(input, stdout)
}

// This works in orders 1 and 2, but not if the crews want the breaker's one hole at once.
const one_hole = """
  point breaker holes 1
  point valve holes 1
  crew fitters
    06:00 shift ann
    06:10 ann locks valve
    07:00 ann locks breaker
    07:00 ann unlocks breaker
  crew riggers
    06:30 shift ed
    07:00 ed locks breaker
    07:00 ed unlocks breaker
  """

test "a pass in fewer than 3 tries gets a warning, after the crews'" with scenarios {
  input = "{one_hole}\n  20:00 shift ends\n"
  stdout = """
    breaker (1 hole)
      day 1 07:00  1 lock   ann locks
      day 1 07:00  0 locks  ann unlocks
      day 1 07:00  1 lock   ed locks
      day 1 07:00  0 locks  ed unlocks

    valve (1 hole)
      day 1 06:10  1 lock  ann locks
      Still locked by ann.

    No step failed, out of 8.

    Some crews act in the same minute. In 2 orders tried, no other step failed.

    Warning: crew fitters stops at day 1 07:00, with locks left on by ann. Is a handover missing?
    Warning: with fewer than 3 tries, a script that can fail may pass.

    """
  expect_pass(input, stdout, "--tries 2")
  run = run_tool("--tries 3", input)
  expect run.exit_code == 1 and not run.stdout.contains("Warning")
}

test "a script that fails gets no warnings" with scenarios {
  input = "{one_hole}\n  20:00 ed unlocks valve\n"
  stdout = """
    breaker (1 hole)
      day 1 07:00  1 lock   ann locks
      day 1 07:00  0 locks  ann unlocks
      day 1 07:00  1 lock   ed locks
      day 1 07:00  0 locks  ed unlocks

    valve (1 hole)
      day 1 06:10  1 lock  ann locks
      day 1 20:00  FAILED  ed can't unlock valve (line 12)
      Still locked by ann.

    1 of 8 steps would have failed:
      line 12, day 1 20:00, crew riggers: ed can't unlock valve: no lock on it carries their tag

    Some crews act in the same minute. In 2 orders tried, no other step failed.

    """
  expect_flagged(input, stdout, "--tries 2")
}

test "the warning about tries needs a shared minute and fewer than 3, whatever the order"
    with scenarios {
  input = "crew fitters\n  06:00 shift ann\ncrew riggers\n  06:00 shift ed\n"
  expect run_tool("--order 3 --tries 1", input).stdout.ends_with("failed.\n\n{few_tries}")
  expect run_tool("--tries 3", input).stdout.ends_with("no other step failed.\n")
  expect run_tool("handover --tries 1") == run_tool("handover")
}
