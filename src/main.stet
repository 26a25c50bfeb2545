// lockout [--order N] [--tries N] [SCRIPT]
//
// Rehearses a script, and prints each point's lock history, the permits' sign-on sheets and the
// steps that would have failed.
import cli
import io
import system
import ./desk { Plant }
import ./orders { Order }
import ./races
import ./report
import ./script
import ./warnings

// Rehearses a lockout procedure. With no SCRIPT, it reads one from standard input.
data Options {
  file: cli.File?,
  order: Order = 1,   // print the history for this order of the steps that share a minute
  tries: Order = 20,  // also look for failures in orders 1 to N
}

Options is cli.Cli { file as "SCRIPT", order as "--order N", tries as "--tries N" }

const exit_passed: u8 = 0
const exit_step_failed: u8 = 1
const exit_bad_script: u8 = 2
const exit_output_lost: u8 = 3

// Once a rehearsal has begun, only the desk changes its site.
claim never uses Plant except [desk.perform, Plant.snapshot]

fn main() -> u8 {
  // Exit code 0 comes with a report, unless the command line only asked for help.
  claim if result == 0 { report.describe returned _ or cli.read<Options> failed _ }

  // That report has at least one step, all of them were done, and the search found no failure.
  claim every report.describe(_, run, search) returned _ {
    if result == 0 {
      run.log.size >= 1
        and run.log.all(entry => entry.outcome is :done(_))
        and if search is some(tried) { tried.races.size == 0 }
    }
  }

  // Exit code 1 takes a step that was refused, in this order or another, so a warning never gives
  // it.
  claim every report.describe(_, run, search) returned _ {
    if result == 1 {
      run.log.any(entry => entry.outcome is :refused(_))
        or (search is some(tried) and tried.races.size > 0)
    }
  }

  // The report is printed whole and first, and only a pass adds anything to it.
  claim every report.describe(_, _, _) returned described {
    if result == 0 { io.printed() is some(out) and out.starts_with(described) }
  }

  claim every report.describe(_, _, _) returned described {
    if result == 1 { io.printed() == described.bytes }
  }

  options = cli.read<Options>("lockout") catch e { return cli.report(e) }
  input = io.reader_or_stdin(options.file?.path()).read_all() catch e {
    return report_error(exit_bad_script, "{e}")
  }

  plan = script.parse(input) catch e {
    return report_error(exit_bad_script, "line {e.line_number}: {e.message}")
  }

  run = orders.rehearse(plan, options.order)
  if run.log.is_empty() {
    return report_error(exit_bad_script, "the script has no steps")
  }

  search = races.search(plan, run, options.tries)
  has_races = search is some(tried) and not tried.races.is_empty()
  has_passed = not has_races and run.failures().is_empty()

  var text = report.describe(plan, run, search)
  if has_passed { text.add(warnings.describe(plan, run.site, search)) }
  io.write_stdout(text) catch e {
    return report_error(exit_output_lost, "the report is incomplete: {e}")
  }

  if has_passed { exit_passed } else { exit_step_failed }
}

// Prints the message on standard error, with any control characters escaped, and returns the code.
fn report_error(exit_code: u8, message: Str) -> u8 {
  io.report(exit_code, "lockout: {system.unquoted_line(message)}")
}
