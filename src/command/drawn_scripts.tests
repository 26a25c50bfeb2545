// Compares the command with the model, on scripts that are drawn at random.
import server/scenarios { CommandResult, run_command }
import /src/drawn
import /src/main { with_tool }
import /src/model
import /src/orders
import /src/script

// The script is in both sides so that a failure shows it.
fn expect_output(script_text: Str, arguments: Str, expected: model.Output) {
  model.Output { stdout, stderr, exit_code } = expected
  expect (script_text, run_command(arguments, input: script_text))
    == (script_text, CommandResult { exit_code, stdout, stderr })
}

test "a drawn script gets the model's report and exit code" (seed: u64) with scenarios {
  drawn.Drawn { text, procedure } = drawn.draw(seed, each(drawn.Kind.all))
  runs = procedure.fixed_orders().map(order => procedure.run(order))
  with_tool(() => {
    for order in 1..=2 {
      for tries in 1..=2 {
        expected = procedure.output(runs[order - 1], runs[..tries])
        expect_output(text, "--order {order} --tries {tries}", expected)
      }
    }
  })
}

test "a drawn script that's cut off after any line is judged by the steps that are left" (seed: u64)
    with scenarios {
  drawn.Drawn { text, procedure } = drawn.draw_race(seed, each(drawn.Kind.all))
  lines = text.lines()
  with_tool(() => {
    for kept in 0..lines.size {
      crews = procedure.crews.map(steps => steps.filter(step => step.line_number <= kept))
      timed_lines = procedure.timed_lines.filter(line => line.line_number <= kept)
      left = model.Procedure { ..procedure, crews, timed_lines }
      runs = left.fixed_orders().map(order => left.run(order))
      expect_output(lines[..kept].join("\n"), "--tries 2", left.output(runs[0], runs))
    }
  })
}

// The seeds are fixed, since a quick run would draw too few to meet a rare order.
test "a drawn script passes only if it works in every order" with scenarios {
  set_time_limit(120s)
  kind = each(drawn.Kind.all)
  with_tool(() => {
    for seed in 0..100 {
      drawn.Drawn { text, procedure } = drawn.draw_near_miss(u64(seed), kind)
      exit_code: u8 = if procedure.can_fail() { 1 } else { 0 }
      expect (text, run_command("", input: text).exit_code) == (text, exit_code)
    }
  })
}

// The model doesn't know how order N is shuffled. So this finds which of the script's orders the
// command prints for each N, and works out from those all that the search should say. The report
// alone can't tell that, since the two steps of `ann closes motor motor` read the same.
fn expect_orders_named(seed: u64, kind: drawn.Kind, shown_order: u8) {
  drawn.Drawn { text, procedure } = drawn.draw_race(seed, kind)
  plan = script.parse(text)
  possible = procedure.all_orders()
  with_tool(() => {
    runs = List.filled_by(25, at => {
      order =
        orders.rehearse(plan, at + 1).log.map(entry => (Int(entry.id.crew), Int(entry.id.step)))
      expect possible.has(order)
      run = procedure.run(order)
      printed = run_command("--order {at + 1} --tries 1", input: text).stdout
      expect (text, printed.first_bytes(run.report.size)) == (text, run.report[..])
      run
    })

    expect_output(text, "", procedure.output(runs[0], runs[..20]))
    shown = Int(shown_order) % runs.size
    expect_output(text, "--order {shown + 1}", procedure.output(runs[shown], runs[..20]))
    expect_output(text, "--tries 25", procedure.output(runs[0], runs))
  })
}

test "each order that a report names is the first to give that failure under --order" (
  seed: u64,
  shown_order: u8,
) with scenarios {
  expect_orders_named(seed, each(drawn.Kind.all), shown_order)
}

// Orders 1 and 24 of this script print the same history and failure, but for different steps.
test "a report names the right order when two steps of a line read the same" with scenarios {
  expect_orders_named(51, :extending, 23)
}
