// The totals for the whole record, and their warning of the storms that they leave out.
import server/scenarios
import ../helpers { ticking }
import ../main {
  Inputs, Output, click_file, copies_warning, gauge_file, omitted_storms_warning, one_below, rows,
  rows_at, table_rows, three_below, totals_table,
}

// Of the first storm's 1 mm, 0.7 reached the ground, and of the second's 0.4 mm, half.
const first_storm = rows("top", "06:00 06:02 06:05 06:09 06:15")
  + rows("a", "06:04 06:08 06:14 06:30")
  + rows("b", "06:06 06:12 06:40")

const second_storm =
  rows("top", "10:00 10:03", day: 2) + rows("a", "10:10", day: 2) + rows("b", "10:12", day: 2)

const row_for_both = "2,1.400,0.900,64.3"

test "each storm weighs in the totals by its rain" with scenarios {
  expect Inputs(first_storm + second_storm).run("--csv totals") == totals_table(row_for_both)
}

test "the totals' depths are added before they're rounded" with scenarios {
  clicks = [1, 2, 3].map(day => {
    rows("top", "06:00 06:05", day)
      + rows("a", "06:04 06:20", day)
      + rows("b", "06:07", day)
      + rows("c", "06:09", day)
  })

  expect Inputs(clicks.join(""), three_below).run("--csv totals")
    == totals_table("3,1.200,0.800,66.7")
}

test "the totals round halves up, and their share may be over 100" with scenarios {
  clicks = rows("top", "06:00")
    + rows("a", "06:03")
    + rows("b", "06:05")
    + rows("top", "09:00", day: 2)
    + rows("a", "09:02 09:30", day: 2)
    + rows("b", "09:04 09:20", day: 2)
  expect Inputs(clicks, gauge_file(["0.25", "0.275"])).run("--csv totals")
    == totals_table("2,0.400,0.788,196.9")
}

test "the totals follow the gap" with scenarios {
  clicks = rows("top", "06:00 06:04 08:00 08:02")
    + rows("a", "06:05 06:20 07:00 08:06")
    + rows("b", "06:10 08:10")
  expect Inputs(clicks).run("--gap 30m --csv totals") == totals_table("2,0.800,0.500,62.5")
}

test "copies, strays and logged pours add nothing to the totals" with scenarios {
  again = rows("top", "10:03", day: 2) + rows("a", "10:10", day: 2)
  earlier = click_file(first_storm + rows("top", "10:00", day: 2) + again)
  later = click_file(again + rows("b", "10:12", day: 2) + rows("b", "05:00", day: 3), "later.csv")
  expect Inputs { clicks: [earlier, later] }.run("--csv totals")
    == totals_table(row_for_both, copies_warning("2 copies"))

  pours = rows("top", "11:00 11:01 11:02", day: 4)
    + rows("a", "11:10 11:11", day: 4)
    + rows("b", "11:20", day: 4)
  inputs = Inputs(first_storm + second_storm + pours, log: "*,2026-06-04 10:50,2026-06-04 11:30\n")
  expect inputs.run("--csv totals") == totals_table(row_for_both)
}

test "the totals are empty with no storms, or none that has a share" with scenarios {
  no_storms = each(rows("a", "04:00") + rows("b", "12:00"), "")
  expect Inputs(no_storms).run("--csv totals") == totals_table("0,,,")
  expect Inputs(rows("top", "06:00 06:05")).run("--csv totals")
    == totals_table("0,,,", omitted_storms_warning("1 storm: 1 with 0.400 mm of rain"))
}

test "the totals leave out a storm whose ground or rain wasn't measured" with scenarios {
  ticks = "06:00 06:20 06:40 07:00 07:20 07:40 08:00"
  (rain, drips) = (rows("top", "06:00 06:01", day: 3), rows("a", "06:02 06:05", day: 3))
  (clicks, log, its_rain) = each(
    (rain, "", "0.400 mm of"),                                // The ground is silent,
    (rain + rows("a", ticks, day: 3), "", "0.400 mm of"),     // or clogged,
    (rain + drips, "a,2026-06-03 07:00,", "0.400 mm of"),     // or out of service.
    (rows("top", ticks, day: 3) + drips, "", "1.400 mm of"),  // The top is clogged,
    (rain + drips, "top,2026-06-03 07:00,", "unknown"),       // or out of service.
  )

  inputs = Inputs(first_storm + second_storm + clicks, log: log)
  expect inputs.run("--csv totals")
    == totals_table(row_for_both, omitted_storms_warning("1 storm: 1 with {its_rain} rain"))
  expect table_rows(inputs.run("--csv storms")).size == 3
}

test "the totals, and no other output, warn of the storms that they leave out" with scenarios {
  clicks = rows_at("top", ticking(360, 369, 1) + ticking(1800, 1999, 1) + [3240, 4680, 4681])
    + rows_at("a", ticking(363, 370, 1) + ticking(1803, 1982, 1))
  inputs = Inputs(clicks, one_below, log: "top,2026-06-02 10:39,2026-06-02 10:40\n")
  expect inputs.run("--csv totals") == totals_table(
    "1,2.000,1.600,80.0",
    omitted_storms_warning("3 storms: 2 with 0.600 mm of rain, 1 with unknown rain"),
  )

  for output in Output.all {
    if output is not :totals { expect inputs.run(output.option).stderr == "" }
  }
}

test "the rain that the totals leave out is added before it's rounded" with scenarios {
  inputs = Inputs(rows_at("top", ticking(0, 1000, 500)), gauge_file(["0.2"], top: "0.0015"))
  expect inputs.run("--csv totals").stderr
    == omitted_storms_warning("3 storms: 3 with 0.005 mm of rain")
}
