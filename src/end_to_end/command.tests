// The command line, and the pipe that the output goes to.
import server/scenarios { run_command, start_command }
import ../main { Inputs }
import ./storms { showery_day }

test "the help names each table" with scenarios {
  showery_day.on_machine(_ => {
    expect run_command("--help").stdout.contains("one of storms, gauges, clicks, totals")
  })
}

test "a wrong command line is refused" with scenarios {
  (inputs, options) =
    each((Inputs { clicks: [] }, ""), (showery_day, "--gap 0s"), (showery_day, "--gap soon"))
  outcome = inputs.run(options)
  expect (outcome.exit_code, outcome.stdout) == (2, "")
}

test "a reader that goes away ends the tool with 141" with scenarios {
  showery_day.on_machine(arguments => {
    process = start_command(arguments)
    process.close_output()
    expect process.wait_for_exit(1m) == 141
  })
}
