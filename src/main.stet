// lockout [SCRIPT]
//
// Rehearses a script, and prints each point's lock history and the steps that would have failed.
import cli
import io
import system
import ./rehearsal
import ./report
import ./script

// Rehearses a lockout procedure. With no SCRIPT, it reads one from standard input.
data Options { file: cli.File? }

Options is cli.Cli { file as "SCRIPT" }

const exit_passed: u8 = 0
const exit_step_failed: u8 = 1
const exit_bad_script: u8 = 2
const exit_output_lost: u8 = 3

fn main() -> u8 {
  options = cli.read<Options>("lockout") catch e { return cli.report(e) }
  input = io.reader_or_stdin(options.file?.path()).read_all() catch e {
    return report_error(exit_bad_script, "{e}")
  }

  plan = script.parse(input) catch e {
    return report_error(exit_bad_script, "line {e.line_number}: {e.message}")
  }

  run = rehearsal.rehearse(plan)
  io.write_stdout(report.describe(plan, run)) catch e {
    return report_error(exit_output_lost, "the report is incomplete: {e}")
  }

  if run.failures().is_empty() { exit_passed } else { exit_step_failed }
}

// Prints the message on standard error, with any control characters escaped, and returns the code.
fn report_error(exit_code: u8, message: Str) -> u8 {
  io.report(exit_code, "lockout: {system.unquoted_line(message)}")
}
