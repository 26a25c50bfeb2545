// The histories, the list of failures and the exit code, for crews that lock and hand over.
import server/scenarios { CommandResult, run_command, start_command, write_file }
import /src/main { expect_flagged, expect_pass, run_tool, with_tool }
import /src/samples { handover, kept_back }

test "a sound procedure prints each point's history, and exits with 0" with scenarios {
  stdout = """
    breaker (2 holes)
      day 1 06:10  1 lock   ann locks
      day 1 06:20  1 lock   permit pump opens
      day 1 18:00  2 locks  cy locks, taking over from ann
      day 1 18:00  1 lock   ann unlocks, handing over to cy
      day 2 01:00  1 lock   permit pump closes
      day 2 01:10  0 locks  cy unlocks

    spare (1 hole)
      Never locked.

    No step failed, out of 8.

    """
  expect run_tool("handover") == CommandResult { stdout }
  expect_pass(handover, stdout)
}

test "each step that would have failed is flagged, with exit code 1" with scenarios {
  stdout = """
    breaker (2 holes)
      day 1 06:05  FAILED   ann can't open pump (line 6)
      day 1 06:10  1 lock   ann locks
      day 1 06:10  FAILED   ann can't lock breaker (line 7)
      day 1 06:25  1 lock   permit pump opens
      day 1 18:05  FAILED   eve can't lock breaker (line 14)
      day 1 18:10  2 locks  bo locks
      day 1 23:00  FAILED   bo can't go off shift (line 16)
      Still locked by ann, bo.

    valve (1 hole)
      day 1 06:05  FAILED  ann can't open pump (line 6)
      day 1 06:10  1 lock  ann locks
      day 1 06:15  FAILED  bo can't lock valve (line 8)
      day 1 06:25  1 lock  permit pump opens
      day 1 07:00  FAILED  bo can't unlock valve (line 11)
      day 1 07:05  FAILED  ann can't unlock valve (line 12)
      day 1 18:00  FAILED  ann can't hand over to cy (line 13)
      Still locked by ann.

    Permits still open: pump

    10 of 20 steps would have failed:
      line 6, day 1 06:05, crew fitters: ann can't open pump: there's no lock on breaker, valve
      line 7, day 1 06:10, crew fitters: ann can't lock breaker: they already have a lock on it
      line 8, day 1 06:15, crew fitters: bo can't lock valve: its hasp is full
      line 9, day 1 06:20, crew fitters: bo can't close pump: it isn't open
      line 10, day 1 06:25, crew fitters: ann can't open pump: it's already open
      line 11, day 1 07:00, crew fitters: bo can't unlock valve: no lock on it carries their tag
      line 12, day 1 07:05, crew fitters: ann can't unlock valve: it's the last lock, and permit pump is open
      line 13, day 1 18:00, crew fitters: ann can't hand over to cy: there's no free hole on valve
      line 14, day 1 18:05, crew fitters: eve can't lock breaker: eve isn't on shift
      line 16, day 1 23:00, crew fitters: bo can't go off shift: they still have a lock on breaker

    """
  expect run_tool("mistakes") == CommandResult { exit_code: 1, stdout }
}

test "a worker whose handover is refused stays past the shift's end, and is reported once"
    with scenarios {
  stdout = """
    breaker (2 holes)
      day 1 06:10  1 lock   ann locks
      day 1 06:15  2 locks  bo locks
      day 1 18:00  FAILED   ann can't hand over to cy (line 6)
      day 1 22:00  1 lock   bo unlocks
      day 1 23:30  0 locks  ann unlocks

    1 of 10 steps would have failed:
      line 6, day 1 18:00, crew fitters: ann can't hand over to cy: there's no free hole on breaker

    """
  expect_flagged("{kept_back}\n  23:30 ann unlocks breaker\n", stdout)
}

test "a report that can't be written exits with 3" with scenarios {
  with_tool(() => {
    process = start_command("handover")
    process.close_output()
    expect process.wait_for_exit(1m) == 3
  })
}

test "a file that was saved on Windows is rehearsed, and its days line up past day 9"
    with scenarios {
  input = """
    point breaker holes 1
    permit pump covers breaker
    crew fitters
      day 9
      6:00 shift ann, bo
      6:05 ann locks breaker breaker
      6:10 bo locks breaker
      6:15 bo closes pump
      6:20 ann opens pump pump
      day 10
      0:00 ann unlocks breaker
    """
  stdout = """
    breaker (1 hole)
      day 9 06:05   1 lock  ann locks
      day 9 06:05   FAILED  ann can't lock breaker (line 6)
      day 9 06:10   FAILED  bo can't lock breaker (line 7)
      day 9 06:20   1 lock  permit pump opens
      day 10 00:00  FAILED  ann can't unlock breaker (line 11)
      Still locked by ann.

    Permits still open: pump

    5 of 9 steps would have failed:
      line 6, day 9 06:05, crew fitters: ann can't lock breaker: they already have a lock on it
      line 7, day 9 06:10, crew fitters: bo can't lock breaker: its hasp is full
      line 8, day 9 06:15, crew fitters: bo can't close pump: it isn't open
      line 9, day 9 06:20, crew fitters: ann can't open pump: it's already open
      line 11, day 10 00:00, crew fitters: ann can't unlock breaker: it's the last lock, and permit pump is open

    """
  with_tool(() => {
    write_file("plan.txt", "\u{feff}{input}\n".replace("\n", "\r\n"))
    expect run_command("plan.txt") == CommandResult { exit_code: 1, stdout }
  })
}
