// Scripts that the command refuses to rehearse, and some that only look wrong.
import server/scenarios { CommandResult, run_command, write_file }
import /src/main { expect_mistake, expect_pass, run_tool, with_tool }
import /src/samples { handover, mistakes }

test "a script that can't be read exits with 2, and isn't rehearsed" with scenarios {
  expect run_tool("x")
    == CommandResult { exit_code: 2, stderr: "lockout: \"x\": no such file or folder\n" }
  expect_mistake(
    "{handover}\n03:00 cy locks fuse",
    "line 13: no point called fuse is declared above",
  )
}

test "a script with no steps is refused, whatever the options" with scenarios {
  input = each(
    "",
    "# Spring shutdown\n\n# 06:00 shift ann\n",
    "point breaker holes 3\npermit pump covers breaker\ncrew fitters\n  day 2\n",
    "point breaker holes 3\ncrew fitters\n  06:00 shift ends\n",
  )
  refused = CommandResult { exit_code: 2, stderr: "lockout: the script has no steps\n" }
  with_tool(() => {
    write_file("plan.txt", input)
    for arguments in ["", "plan.txt", "--order 2 --tries 1", "--order 3"] {
      expect run_command(arguments, input) == refused
    }
  })
}

test "a script with no steps has any other mistake reported first" with scenarios {
  expect_mistake(
    "point breaker holes 3\npermit pump covers valve\n",
    "line 2: no point called valve is declared above",
  )
}

test "one step is enough, even among crews that have none" with scenarios {
  input = "point breaker holes 3\ncrew riggers\ncrew fitters\n  06:00 shift ann\ncrew painters\n"
  stdout = "breaker (3 holes)\n  Never locked.\n\nNo step failed, out of 1.\n"
  expect_pass(input, stdout)
}

test "a comment doesn't swallow the lines after it if they end in a bare CR" with scenarios {
  expect_mistake(
    "# Overhaul\n{mistakes}".replace("\n", "\r"),
    "line 1: there's a line break here that isn't LF or CR LF",
  )
}

test "a name that's written as `valve #2` doesn't drop the rest of its line" with scenarios {
  input = """
    point valve holes 2
    point breaker holes 3
    permit seal covers valve #2 breaker
    crew fitters
      06:00 shift ann
      06:10 ann locks valve
      06:20 ann opens seal
    """
  expect_mistake(
    input,
    "line 3: a name can't start with #, as #2 does. To write a comment, put a space after the #",
  )
}

test "a name can't start with # after a comma either" with scenarios {
  expect_mistake(
    "crew fitters\n  06:00 shift ann\n  18:00 shift bea,#cy for ann\n",
    "line 3: a name can't start with #, which begins a comment",
  )
}

test "signing on to a point is a mistake in the script" with scenarios {
  input = "point breaker holes 3\npermit motor covers breaker\ncrew fitters\n  06:00 shift ann\n"
  expect_mistake(
    "{input}  06:30 ann signs on breaker\n",
    "line 5: no permit called breaker is declared above",
  )
}

test "a wrong `extends` line is a mistake in the script, and so is a wrong verb" with scenarios {
  input = """
    point breaker holes 2
    point drain holes 2
    permit seal covers breaker
    crew fitters
      06:00 shift ann
      06:10 ann locks breaker drain
      06:30 ann opens seal
    """
  (line, message) = each(
    ("ann extends seal drain", "expected `extends PERMIT to POINT...`"),
    (
      "ann extend seal to drain",
      "expected a shift, or a worker who locks, unlocks, opens, closes, signs or extends something",
    ),
  )
  expect_mistake("{input}\n  09:00 {line}\n", "line 8: {message}")
}

test "time can't run backward after a shift line that changes nobody" with scenarios {
  input = """
    point breaker holes 3
    permit seal covers breaker
    crew fitters
      06:00 shift ann
      06:10 ann locks breaker
      06:20 ann opens seal
      06:30 ann signs on seal
      18:00 shift ann
      07:00 ann signs off seal
    crew operations
      05:30 shift olga
      19:00 olga closes seal
    """
  expect_mistake(
    input,
    "line 9: day 1 07:00 is before the crew's last step, at day 1 18:00. Is a `day` line missing?",
  )
}

test "days can't run backward between two lines that give no step" with scenarios {
  input = """
    point breaker holes 3
    crew fitters
      06:00 shift ann
      06:10 ann locks breaker
      day 3
      06:00 shift ann
      day 2
      07:00 shift ann
    """
  expect_mistake(
    input,
    "line 8: day 2 07:00 is before the crew's last step, at day 3 06:00. Is a `day` line missing?",
  )
}

test "time can't run backward before a crew's first step" with scenarios {
  expect_mistake(
    "crew fitters\n  18:00 shift ends\n  06:00 shift ann\n",
    "line 3: day 1 06:00 is before the crew's last step, at day 1 18:00. Is a `day` line missing?",
  )
}

test "a `day` line above a `crew` line isn't ignored" with scenarios {
  input = """
    point breaker holes 3
    permit seal covers breaker
    crew fitters
      06:00 shift ann
      06:10 ann locks breaker
      06:20 ann opens seal
      18:00 ann closes seal
      18:10 ann unlocks breaker
    day 2
    crew riggers
      07:00 shift ed
      07:10 ed locks breaker
      07:20 ed signs on seal
      09:00 ed signs off seal
    """
  expect_mistake(
    input,
    "line 10: the `day` line above has no timed line after it. `day` goes below `crew`",
  )
}

test "a `day` line above the first `crew` line is reported at its own line" with scenarios {
  expect_mistake(
    "point breaker holes 2\nday 2\ncrew fitters\n  06:00 shift ann\n",
    "line 2: a day has to come after a `crew` line",
  )
}

test "equal times, comments and spare `day` lines aren't mistakes" with scenarios {
  input = """
    #Spring shutdown
    point pump#2 holes 2  # Not pump #1.
    permit seal covers pump#2 #
    crew fitters
      06:00 shift ann
      06:00 shift ann
      06:00 ann locks pump#2
      #06:30 ann unlocks pump#2
      19:20 shift ann
    crew riggers
      day 2
      day 2
      07:00 shift ed
      07:20 ed opens seal
      day 3
    """
  stdout = """
    pump#2 (2 holes)
      day 1 06:00  1 lock  ann locks
      day 2 07:20  1 lock  permit seal opens
      Still locked by ann.

    Permits still open: seal

    No step failed, out of 4.

    """
  expect_pass(input, stdout)
}
