// Crews that act in the same minute, and the options that choose their order.
import server/scenarios { CommandResult }
import /src/main { expect_flagged, expect_pass, few_tries, run_tool }

test "a step that fails only in another order is flagged, and that order can be shown"
    with scenarios {
  history = """
    breaker (2 holes)
      day 1 06:10  1 lock  ann locks
      day 1 06:10  1 lock  permit pump opens
      Still locked by ann.

    Permits still open: pump

    No step failed, out of 4.

    Some crews act in the same minute.
    """
  failure = "line 8, day 1 06:10, crew riggers: ed can't open pump: there's no lock on breaker"
  expect run_tool("race") == CommandResult {
    exit_code: 1,
    stdout: "{history} In 20 orders tried, 1 other step failed:\n  {failure} (see --order 2)\n",
  }

  expect run_tool("race --tries 1")
    == CommandResult { stdout: "{history} In 1 order tried, no other step failed.\n\n{few_tries}" }

  expect run_tool("race --order 2").stdout.contains("would have failed:\n  {failure}\n")
  expect run_tool("race --tries 0").exit_code == 2
}

// The fitters borrow the breaker's only hole early in their minute, and the riggers late in theirs.
// Few orders bring those together.
const rare_race = """
  point breaker holes 1
  point valve holes 2
  point fuse holes 2
  point fan holes 2
  point belt holes 2
  crew fitters
    06:00 shift ann
    07:00 ann locks breaker
    07:00 ann unlocks breaker
    07:00 ann locks valve fuse fan belt
  crew riggers
    07:00 shift ed, flo, di
    07:00 ed locks valve fuse fan belt breaker
    07:00 ed unlocks breaker
  """

test "a procedure that fails only in a rare order is flagged" with scenarios {
  run = run_tool("", input: rare_race)
  expect run.exit_code == 1
  expect run.stdout.contains("can't lock breaker: its hasp is full (see --order ")
}

test "a closing that only works after another crew has signed off is flagged" with scenarios {
  input = """
    point breaker holes 3
    permit motor covers breaker
    crew fitters
      06:00 shift ann
      06:10 ann locks breaker
      06:20 ann opens motor
      06:30 ann signs on motor
      12:00 ann signs off motor
    crew operations
      11:00 shift olga
      12:00 olga closes motor
    """
  stdout = """
    breaker (3 holes)
      day 1 06:10  1 lock  ann locks
      day 1 06:20  1 lock  permit motor opens
      day 1 12:00  1 lock  permit motor closes
      Still locked by ann.

    permit motor
      day 1 06:20  0 workers  ann opens
      day 1 06:30  1 worker   ann signs on
      day 1 12:00  0 workers  ann signs off
      day 1 12:00  0 workers  olga closes

    No step failed, out of 7.

    Some crews act in the same minute. In 20 orders tried, 1 other step failed:
      line 11, day 1 12:00, crew operations: olga can't close motor: it's still in use by ann (see --order 2)

    """
  expect_flagged(input, stdout)
}

test "crews that sign on to an open permit in the same minute pass" with scenarios {
  input = """
    point breaker holes 3
    permit motor covers breaker
    crew fitters
      06:00 shift ann
      06:10 ann locks breaker
      06:20 ann opens motor
      06:30 ann signs on motor
      12:00 ann signs off motor
      12:05 ann closes motor
    crew electricians
      06:00 shift eve
      06:10 eve locks breaker
      06:30 eve signs on motor
      12:00 eve signs off motor
      12:00 eve unlocks breaker
    """
  stdout = """
    breaker (3 holes)
      day 1 06:10  1 lock   ann locks
      day 1 06:10  2 locks  eve locks
      day 1 06:20  2 locks  permit motor opens
      day 1 12:00  1 lock   eve unlocks
      day 1 12:05  1 lock   permit motor closes
      Still locked by ann.

    permit motor
      day 1 06:20  0 workers  ann opens
      day 1 06:30  1 worker   ann signs on
      day 1 06:30  2 workers  eve signs on
      day 1 12:00  1 worker   ann signs off
      day 1 12:00  0 workers  eve signs off
      day 1 12:05  0 workers  ann closes

    No step failed, out of 11.

    Some crews act in the same minute. In 20 orders tried, no other step failed.

    """
  expect_pass(input, stdout)
}

test "order 3 shows an extension that comes before another crew's lock on the point"
    with scenarios {
  input = """
    point breaker holes 3
    point drain holes 3
    permit seal covers breaker
    crew fitters
      06:00 shift bo
      06:10 bo locks breaker
      06:35 bo signs on seal
      09:00 bo locks drain
    crew operations
      05:30 shift olga
      05:40 olga locks drain
      06:30 olga opens seal
      09:00 olga extends seal to drain
    """
  stdout = """
    breaker (3 holes)
      day 1 06:10  1 lock  bo locks
      day 1 06:30  1 lock  permit seal opens
      Still locked by bo.

    drain (3 holes)
      day 1 05:40  1 lock   olga locks
      day 1 09:00  FAILED   olga can't extend seal to drain (line 13)
      day 1 09:00  2 locks  bo locks
      Still locked by bo, olga.

    permit seal
      day 1 06:30  0 workers  olga opens
      day 1 06:35  1 worker   bo signs on
      day 1 09:00  FAILED     olga can't extend seal to drain (line 13)
      Still in use by bo.

    Permits still open: seal

    1 of 8 steps would have failed:
      line 13, day 1 09:00, crew operations: olga can't extend seal to drain: bo is signed on and has no lock on drain

    Some crews act in the same minute. In 20 orders tried, no other step failed.

    """
  expect_flagged(input, stdout, "--order 3")
}

test "order 3 shows an extension between another crew's closing and opening" with scenarios {
  input = """
    point breaker holes 3
    point drain holes 3
    permit seal covers breaker
    crew fitters
      06:00 shift ann
      06:10 ann locks breaker drain
      06:30 ann opens seal
      09:00 ann extends seal to drain
    crew operations
      05:30 shift olga
      09:00 olga closes seal
      09:00 olga opens seal
    """
  stdout = """
    breaker (3 holes)
      day 1 06:10  1 lock  ann locks
      day 1 06:30  1 lock  permit seal opens
      day 1 09:00  1 lock  permit seal closes
      day 1 09:00  1 lock  permit seal opens
      Still locked by ann.

    drain (3 holes)
      day 1 06:10  1 lock  ann locks
      day 1 09:00  FAILED  ann can't extend seal to drain (line 8)
      Still locked by ann.

    Permits still open: seal

    1 of 8 steps would have failed:
      line 8, day 1 09:00, crew fitters: ann can't extend seal to drain: it isn't open

    Some crews act in the same minute. In 3 orders tried, no other step failed.

    """
  expect_flagged(input, stdout, "--order 3 --tries 3")
}

// The handover needs the one free hole, which the riggers borrow for a moment.
const borrowed_hole = """
  point breaker holes 2
  crew fitters
    06:00 shift ann, cy
    06:10 ann locks breaker
    18:00 shift cy for ann
  crew riggers
    07:00 shift ed
    18:00 ed locks breaker
    18:00 ed unlocks breaker
  """

test "a handover that only fails between two of another crew's steps is flagged" with scenarios {
  stdout = """
    breaker (2 holes)
      day 1 06:10  1 lock   ann locks
      day 1 18:00  2 locks  cy locks, taking over from ann
      day 1 18:00  1 lock   ann unlocks, handing over to cy
      day 1 18:00  2 locks  ed locks
      day 1 18:00  1 lock   ed unlocks
      Still locked by cy.

    No step failed, out of 7.

    Some crews act in the same minute. In 20 orders tried, 1 other step failed:
      line 5, day 1 18:00, crew fitters: ann can't hand over to cy: there's no free hole on breaker (see --order 3)

    """
  expect_flagged(borrowed_hole, stdout)
}

test "`--order 2` shows the crews in reverse, even if that order isn't among the tries"
    with scenarios {
  stdout = """
    breaker (2 holes)
      day 1 06:10  1 lock   ann locks
      day 1 18:00  2 locks  ed locks
      day 1 18:00  1 lock   ed unlocks
      day 1 18:00  2 locks  cy locks, taking over from ann
      day 1 18:00  1 lock   ann unlocks, handing over to cy
      Still locked by cy.

    No step failed, out of 7.

    Some crews act in the same minute. In 1 order tried, no other step failed.

    {few_tries}
    """
  expect_pass(borrowed_hole, stdout, "--order 2 --tries 1")
}
