// The order of the warnings, and the warning that a ground gauge's clock may be wrong. The other
// three are tested with the downloads and the totals.
import server/scenarios
import ../helpers { ticking }
import ../main {
  File, Inputs, Output, click_file, clocks_warning, copies_warning, omitted_storms_warning,
  one_below, repeats_warning, rows, rows_at, three_below, totals_table,
}

test "warnings come in the order copies, repeats, clocks, storms left out" with scenarios {
  clicks =
    rows_at("a", ticking(240, 249, 1)) + rows("top", "06:00 06:00 12:00") + rows("a", "06:05")
  again = click_file(rows("a", "06:05"), "again.csv")
  inputs = Inputs { gauges: one_below, clicks: [click_file(clicks), again] }
  expect inputs.run("--csv totals") == totals_table(
    "1,0.400,0.200,50.0",
    copies_warning("1 copy")
      + repeats_warning("1 click")
      + clocks_warning("a (10 of 11)")
      + omitted_storms_warning("1 storm: 1 with 0.200 mm of rain"),
  )
}

test "ground clocks that are an hour behind bring a warning with every output" with scenarios {
  inputs = Inputs(
    rows_at("top", ticking(360, 418, 2), ":00")
      + rows_at("b", ticking(303, 358, 5), ":00")
      + rows_at("a", ticking(303, 358, 5), ":00")
      + rows_at("a", ticking(305, 360, 5), ":30")
  )

  warning = clocks_warning("a (19 of 24), b (10 of 12)")
  expect inputs.run("--csv totals") == totals_table("1,6.000,0.700,11.7", warning)
  for output in Output.all {
    outcome = inputs.run(output.option)
    expect (outcome.exit_code, outcome.stderr) == (0, warning)
  }
}

test "the warning of clocks takes ten strays, and more than 5% of the clicks outside outages"
    with scenarios {
  clicks = rows_at("top", ticking(360, 559, 1))
    + rows_at("a", ticking(320, 328, 1) + [365, 366])
    + rows_at("b", ticking(320, 329, 1) + ticking(361, 550, 1))
    + rows_at("c", ticking(320, 329, 1) + ticking(361, 549, 1) + ticking(1260, 1264, 1))
  inputs = Inputs(clicks, three_below, log: "c,2026-06-01 21:00,2026-06-01 21:04\n")
  expect inputs.run("--csv totals")
    == totals_table("1,40.000,25.400,63.5", clocks_warning("c (10 of 199)"))
}

test "a clog's ticks count among a gauge's clicks, but bring no warning of clocks" with scenarios {
  ticks = rows_at("a", ticking(600, 600 + 2 * 199, 2))
  expect Inputs(ticks).run("--csv totals").stderr == ""
  expect Inputs(ticks + rows_at("a", ticking(0, 9, 1))).run("--csv totals").stderr == ""
  expect Inputs(ticks + rows_at("a", ticking(0, 10, 1))).run("--csv totals").stderr
    == clocks_warning("a (11 of 211)")
}

test "the warning of clocks has commas in its counts, and a gauge's name can't break its line"
    with scenarios {
  gauges = File("gauges.csv", "gauge,position,mm_per_tip\ntop,above,0.2\n\"a\rb\",below,0.2\n")
  expect Inputs(rows_at("\"a\rb\"", ticking(1, 1000, 1)), gauges).run("--csv totals").stderr
    == clocks_warning(`a\x0db (1,000 of 1,000)`)
}
