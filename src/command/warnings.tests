// The warnings that may follow the report of a script that passes.
import server/scenarios
import /src/main { expect_flagged, expect_pass, few_tries, run_tool }

test "each crew that stops early with locks on gets a warning, and the script passes"
    with scenarios {
  input = """
    point breaker holes 4
    point valve holes 2
    permit seal covers breaker
    crew welders
      19:00 shift wes
      19:19 wes locks breaker
    crew fitters
      06:00 shift bo, ann
      06:05 bo locks breaker
      06:10 ann locks breaker valve
    crew painters
      05:00 shift pat
    crew riggers
      day 2
      07:00 shift ed
      07:10 ed locks breaker
      07:15 ed opens seal
      07:20 shift ed
    """
  stdout = """
    breaker (4 holes)
      day 1 06:05  1 lock   bo locks
      day 1 06:10  2 locks  ann locks
      day 1 19:19  3 locks  wes locks
      day 2 07:10  4 locks  ed locks
      day 2 07:15  4 locks  permit seal opens
      Still locked by ann, bo, ed, wes.

    valve (2 holes)
      day 1 06:10  1 lock  ann locks
      Still locked by ann.

    Permits still open: seal

    No step failed, out of 11.

    Warning: crew welders stops at day 1 19:19, with locks left on by wes. Is a handover missing?
    Warning: crew fitters stops at day 1 06:10, with locks left on by ann, bo. Is a handover missing?

    """
  expect_pass(input, stdout)
}

// This works in orders 1 and 2, but not if the crews want the breaker's one hole at once.
const one_hole = """
  point breaker holes 1
  point valve holes 1
  crew fitters
    06:00 shift ann
    06:10 ann locks valve
    07:00 ann locks breaker
    07:00 ann unlocks breaker
  crew riggers
    06:30 shift ed
    07:00 ed locks breaker
    07:00 ed unlocks breaker
  """

test "a pass in fewer than 3 tries gets a warning, after the crews'" with scenarios {
  input = "{one_hole}\n  20:00 shift ends\n"
  stdout = """
    breaker (1 hole)
      day 1 07:00  1 lock   ann locks
      day 1 07:00  0 locks  ann unlocks
      day 1 07:00  1 lock   ed locks
      day 1 07:00  0 locks  ed unlocks

    valve (1 hole)
      day 1 06:10  1 lock  ann locks
      Still locked by ann.

    No step failed, out of 8.

    Some crews act in the same minute. In 2 orders tried, no other step failed.

    Warning: crew fitters stops at day 1 07:00, with locks left on by ann. Is a handover missing?
    Warning: with fewer than 3 tries, a script that can fail may pass.

    """
  expect_pass(input, stdout, "--tries 2")
  run = run_tool("--tries 3", input)
  expect run.exit_code == 1 and not run.stdout.contains("Warning")
}

test "a script that fails gets no warnings" with scenarios {
  input = "{one_hole}\n  20:00 ed unlocks valve\n"
  stdout = """
    breaker (1 hole)
      day 1 07:00  1 lock   ann locks
      day 1 07:00  0 locks  ann unlocks
      day 1 07:00  1 lock   ed locks
      day 1 07:00  0 locks  ed unlocks

    valve (1 hole)
      day 1 06:10  1 lock  ann locks
      day 1 20:00  FAILED  ed can't unlock valve (line 12)
      Still locked by ann.

    1 of 8 steps would have failed:
      line 12, day 1 20:00, crew riggers: ed can't unlock valve: no lock on it carries their tag

    Some crews act in the same minute. In 2 orders tried, no other step failed.

    """
  expect_flagged(input, stdout, "--tries 2")
}

test "the warning about tries needs a shared minute and fewer than 3, whatever the order"
    with scenarios {
  input = "crew fitters\n  06:00 shift ann\ncrew riggers\n  06:00 shift ed\n"
  expect run_tool("--order 3 --tries 1", input).stdout.ends_with("failed.\n\n{few_tries}")
  expect run_tool("--tries 3", input).stdout.ends_with("no other step failed.\n")
  expect run_tool("handover --tries 1") == run_tool("handover")
}
