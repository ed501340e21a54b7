# Rain Through the Canopy

`canopy` builds storms from the clicks of one rain gauge above a forest and many below it. It keeps
trailing drips with their shower, spots blocked funnels, and reports each storm's rainfall, its delay
at ground level and the share that reached the ground.

    stet release -o out/canopy
    out/canopy example/gauges.csv example/clicks.csv

    58 clicks: 53 in 3 storms, 5 stray

    Storms (depths in mm, times in minutes)
    Storm  Start                Length  Showers   Rain  Ground  Share  Delay  Dripping  Gauges
        1  2026-06-01 06:00:00   245.0        2  2.400   1.890  78.8%    7.0      45.0     3/3
        2  2026-06-02 15:00:00    42.0        1  1.200   0.800  66.7%    8.0      27.0     1/3
        3  2026-06-03 21:30:00     0.0        1  0.200       -      -      -         -     0/3

    Left out of the averages
    Storm  Gauges
        2  oak (clogged), spruce (silent)
        3  beech (silent), oak (silent), spruce (silent)

    Clogged funnels
    Gauge  From                 To
    oak    2026-06-02 15:10:00  2026-06-02 16:43:00

    Stray clicks
    Gauge  From                 To                   Clicks  Cause
    beech  2026-06-02 04:40:00  2026-06-02 04:40:00       1  no rain
    oak    2026-06-02 15:56:00  2026-06-02 16:43:00       4  clog

For CSV in place of the report, add `--csv storms`, `--csv gauges` (each ground gauge in each storm),
`--csv clicks` (each click with its storm, and then the strays) or `--csv totals`.

## Totals for the whole record
`--csv totals` gives the share to quote for a season. Each storm weighs in it by its rain, which it
wouldn't in a plain mean of the storms' shares.

    out/canopy example/gauges.csv example/clicks.csv --csv totals

    canopy: warning: the totals leave out 1 storm: 1 with 0.200 mm of rain
    storms,rain_mm,ground_mm,share_percent
    2,3.600,2.690,74.7

- `storms` is how many storms were added up, and `rain_mm` and `ground_mm` are the sums of their
  depths. These are added to a millionth of a millimeter, before they're rounded for printing.
- `share_percent` is the ground over the rain. It may be more than 100.
- **Only storms that have a share are added up,** so the example's third storm isn't. A storm has
  none if no ground gauge counts in it, or if the top gauge was clogged or out of service. Both its
  rain and its ground are then left out, so **`rain_mm` can be less than the record's rainfall.**
- **A warning on standard error counts the storms that are left out,** as in `3 storms: 2 with 0.600
  mm of rain, 1 with unknown rain`. The depth is the sum of their known rain. No other output has
  this warning, and `--csv storms` shows which storms they are.
- Stray clicks add nothing. With no storm to add up, the row is `0,,,`.

## Input
- **The first file lists the gauges,** in the columns `gauge`, `position` and `mm_per_tip`. One
  gauge's position is `above`, and the others' is `below`.
- **The other files have a row for each click,** in any order, in the columns `gauge` and `time`. A
  time is either plain, as in `2026-06-01 14:05:30`, or zoned, as in `2026-06-01T14:05:30+02:00`.
  Zoned times are printed in UTC. Use them if your loggers follow daylight saving time.
- **Downloads may overlap.** For each gauge and instant, however it's written, the number of clicks
  is the most rows that any one file has. The other rows are copies, and appear in no count, figure
  or table. A warning on standard error gives their number. So a minute's clicks that are split
  between two files can be undercounted, if the logger records whole minutes.
- **Rows that repeat within a file all count,** with a warning of their own, since such a logger
  repeats a time in heavy rain. So downloads that are pasted into one file still count twice.
- **A row is one line,** in every file, and so is a header. A quoted cell that isn't closed on the
  line where it opens stops the run, even in a column that's ignored. So a ditto mark (`"`) is
  refused, and so is a real note of several lines.
- **The loggers' clocks have to agree,** since no time is corrected. Drips that miss their rain are
  stray, which lowers the share. So a warning on standard error names each ground gauge whose strays
  with the cause `no rain` number at least 10, and are more than 5% of its clicks outside its outages:

      canopy: warning: many clicks came with no rain, so check the clocks: a (19 of 24), b (10 of 12)

The exit code is 1 for a mistake in a file, 2 for a wrong option or a file that can't be read, and 3
if output was lost. A pipe that closes early ends the command quietly, with 141. A warning changes no
figure and no exit code.

## A log of outages
`--outages FILE` says when gauges were dead, blocked or being tested. This is example/outages.csv:

    gauge,from,to,note
    beech,2026-06-02 04:30,2026-06-02 04:50,test pour
    spruce,2026-06-02 12:00,,battery flat
    tower,2026-06-03 20:00,2026-06-03 21:00,mast lowered

Each row is an outage, including both ends. The gauge `*` is every gauge, the top one too. An empty
`from` means since the beginning, and an empty `to` ever after. Rows may repeat, overlap and come in
any order. The log is read like the other files, and its times have to be plain or zoned as the
clicks' are.

    out/canopy example/gauges.csv example/clicks.csv --outages example/outages.csv

    58 clicks: 53 in 3 storms, 5 stray

    Storms (depths in mm, times in minutes)
    Storm  Start                Length  Showers   Rain  Ground  Share  Delay  Dripping  Gauges
        1  2026-06-01 06:00:00   245.0        2  2.400   1.890  78.8%    7.0      45.0     3/3
        2  2026-06-02 15:00:00    42.0        1  1.200   0.800  66.7%    8.0      27.0     1/3
        3  2026-06-03 21:30:00     0.0        -      -       -      -      -         -     0/3

    Left out of the averages
    Storm  Gauges
        2  oak (clogged), spruce (out of service)
        3  all, since tower was out of service

    Clogged funnels
    Gauge  From                 To
    oak    2026-06-02 15:10:00  2026-06-02 16:43:00

    Stray clicks
    Gauge  From                 To                   Clicks  Cause
    beech  2026-06-02 04:40:00  2026-06-02 04:40:00       1  out of service
    oak    2026-06-02 15:56:00  2026-06-02 16:43:00       4  clog

## How it decides
- **A storm** starts with a click at the top, and ends at the last click before a quiet of more than
  `--gap` (2h) on all the gauges. So a shower that begins while the last one drips, or within the gap
  of its last drip, joins that storm. Ground clicks up to `--lead` (10m) before the start belong to
  it too, since rain begins before the top bucket fills. The remaining clicks are stray.
- **A clog** is ticking that goes on outside any shower for `--clog-length` (1h) and at least five
  pauses. Each pause is at least `--clog-pause` (2m), and the longest is at most `--clog-spread` (30)
  percent more than the shortest. If the pauses all begin and end on whole minutes, the longest may
  also be one minute more, whatever the spread. A smaller bucket's clicks are taken as many at a time
  as come nearest to one top bucket, so a gauge with half the bucket needs eleven clicks, and not six.
- **A clog's ticks** don't keep a storm going, and the gauge is left out of every storm within the
  gap of the clog. If the top gauge ticks like that once the ground has gone quiet, those storms have
  no mean, share, delay or dripping. Its ticks still count as rain, of the latest storm, and while
  they last, a click on the ground can start a storm.
- **A click during its gauge's outage** is stray, even at the top or in mid-storm. Storms, clogs and
  the warning of repeats come from the remaining clicks alone.
- **A ground gauge is `out of service`** in every storm within the gap of its outage, even if it was
  also clogged or silent. It's in none of the storm's figures, and isn't used to judge the top
  funnel. Its remaining clicks still belong to the storm, and keep it going.
- **While the top gauge is out,** a click on the ground can start a storm, and ground clogs are
  sought as if the top had clicked throughout. A storm within the gap of that outage has no showers,
  rain, mean, share, delay or dripping. Working ground gauges keep their depths in `--csv gauges`.
- **Ground** is the mean catch of the gauges that clicked and weren't clogged or out of service, and
  **Share** is that over the rain. It may be more than 100%. With no such gauge, both are unknown.
- **Delay** is the median of those gauges' waits from the top gauge's first click to their own.
  **Dripping** is the time from the top gauge's last click to their last.

## Limits
- **A gauge with no click in a storm is left out,** though it may only have been dry. So a very light
  storm's share reads high. The share in the totals does too, by less, since such storms weigh
  little. If every ground gauge stayed dry, the storm isn't in the totals at all.
- **Large ground buckets make that much worse.** In simulated storms that averaged 1.5 mm, buckets of
  1 mm under a 0.2 mm top gave 79% where the truth was 59%, and 0.5 mm under 0.1 mm gave 70% for 58%.
  With equal buckets, or storms that averaged 8 mm, the totals were within three points.
- **Unless the log has it, a logger that dies in mid-storm counts with what it caught, a dead top
  gauge gives no storm, and a test pour is rain.** The clicks alone can't show these. A dead logger
  makes the share too low, or too high if it's the top one. Steady rain that only the top or only
  the ground recorded can be taken for a clog.
- **A fault that's missed reaches the totals too, with no warning.** A ground logger that died after
  one click took them from 80% to 45%, and a top funnel that ticked every 130 minutes gave 350%.
- **A copy of a download that has lost its seconds counts twice,** if it's named with the original.
- **A wrong clock may bring no warning,** if it makes few clicks stray. A ground clock that's ahead
  by less than the gap mostly just adds to the delay. And fog or a dead top logger can bring the
  warning when the clocks are right.
- **The log is taken at its word.** Real rain during an outage is stray, and even a short outage
  costs that gauge's figures in every storm within the gap. While the top gauge is out, a lone click
  of dew on the ground makes a storm.
- **The default gap and the description of a clog are a judgment.** A gauge that leaks unevenly looks
  like dripping, and can join storms. So can a clog that's missed, which also counts in the average.
  These clogs are missed:
  - One that lets through less than five buckets (the top gauge's, if those are larger) between two
    showers or after the last, as is usual in a light storm.
  - One that stumbles, with a lost click, a bounce or a repeated row, unless the ticking on one side
    is enough by itself. The other side may still be taken for drips.
  - One at the top that lets through less than five of the smallest bucket among the ground gauges
    that count. So it needs more ticks if only large buckets count: under a 0.2 mm top, 16 for 0.5 mm
    and 26 for 1 mm, and not 6.
  - One on the ground that ticks only between top clicks that are within the gap of each other. So a
    longer `--gap` hides more clogs.
  - One at the top while any gauge that counts drips on, however unevenly, with pauses within the gap.
  - One at the top with no drip before it in its storm. A longer `--lead` helps.
  - One at the top whose ticks are, or slow to, more than the gap apart. Each looks like a shower.
  - The top funnel and a ground one ticking together, which looks like drizzle.
  - One on the ground that ticks only while the top gauge is out, since it may have been raining.
    Its ticks can then start storms too, and the gauge is shown as working.
  - One at the top in a storm whose only drips are from gauges that are out of service.
- **A sound gauge that ticks like a clog is left out,** as with dew at the same time on six dry days,
  or a drip point in very light drizzle. The report shows it as clogged, and that's safer than
  averaging a blocked one. These can be taken for a clog too:
  - A drip point whose dripping takes over two hours to halve, while gauges that catch less count.
  - Random fog drip in a very small bucket, since taking many clicks at a time evens them out.
  - The top gauge in thin, steady drizzle, if so little gets through that the ground seems quiet.
- **Whole minutes can still hide a clog,** if a slight wobble is written as pauses of 2, 3 and 4
  minutes, or a pause as less than `--clog-pause`. They can also make slow dripping look like one, as
  when its pauses take an hour to grow from 2 minutes to 3.
- **A blocked top funnel's ticks go to the latest storm.** Only their total is sure.
- **One early click at the top sets a storm's delay,** even if the rain came up to the gap later.

## What's proved
The proofs run from the clicks as they were read to the figures before they're printed. Where they
speak of a clog, they mean one that the program found, so **a clog that's missed can still spoil a
figure.** It isn't proved that the program never stops with a panic.

- **Copies.** For each gauge and instant, there are as many clicks as the most that were read from
  any one file. The other rows are counted as copies.
- **Clicks.** Each click is in exactly one storm or is stray. It's stray as out of service just when
  it's in an outage of its gauge, and the points below leave such clicks aside. No other top click is
  stray. So the storms' rain adds up to all of them, unless an outage leaves a storm's rain unknown.
- **Storms.** A storm starts with a click at the top, or on the ground while the top is clogged or
  out. It takes each drip that comes within the gap of its last rain or drip, and the next storm
  starts later than that. It never spans a longer quiet, even if a clog ticks through it. While the
  top is clogged or out, no ground click is stray unless it's a clog's tick.
- **Clogs on the ground.** Ticking that fits the description of a clog under "How it decides" is
  always found, and is followed while it keeps pace. Nothing else is taken for a clog, so a gauge
  isn't blamed for ticking evenly only during showers. An outage of the top gauge counts as a shower.
  - The pauses are judged by the times as they're written. But ticking that's really perfectly even,
    and slow and long enough, is found even if its logger drops the seconds. That takes a
    `--clog-pause` and a `--clog-length` of whole minutes, and no shower in its first or last minute.
  - If a small bucket's clicks are taken several at a time, only the start of the ticking is sure to
    be in the clog: its first five pauses, and at least `--clog-length`.
- **Gauges.** A ground gauge counts in a storm just when it clicked and had no outage or clog within
  the gap, however much it caught. Any gauge is out of service just when it had an outage within the
  gap. A storm's rain and showers are unknown just when the top gauge is out of service. Each depth
  is the gauge's clicks times its bucket.
- **Averages.** The mean and the share come from the gauges that count and no others, and the mean
  is never zero. They're unknown just when no gauge counts, or a top clog or outage was within the
  gap. No share uses a clog's tick, or a gauge that was out for any of the storm or its lead.
- **Totals.** They count and add up just the storms that have a share, with the rain and the ground
  from the same storms, and are empty just when there's none. Their share is the ground over the
  rain, with halves rounded up. Apart from rounding, it lies between those storms' lowest and highest
  shares. If any storm has no share, the warning is called for before they're printed. The storms
  and the known rain that are counted for it are just those that the totals lack. The warning's
  text, and that the totals are given all the storms, are only tested.
- **Clocks.** Given the strays and each gauge's clicks in the storms, a gauge is picked for the
  warning just when it meets the rule under "Input", and with the right counts. Printing the warning,
  and its order, are only tested.
- **Rows.** A file that's accepted was read to its end. Each row after the header is read as one
  gauge, click or outage, unless it's blank, and no cell runs on to the next line. If a row is
  refused, no report or table is printed. Splitting a file into rows, finding its header and telling
  which lines are blank are only tested.

## What's only tested
- **Clogs at the top.** The search is the proved one, but which clicks it's given is only tested. A
  slow model, which finds its own clogs, is compared with the whole analysis on generated clicks. On
  such clicks, a ground gauge that's silent or clogged throughout has to change no storm, and even
  ticking at the top has to be one whole clog or none. It has to be found in whole minutes, and
  whatever buckets stand beside a gauge that shows it. The model is also run with generated logs,
  which tests that a gauge that's out isn't used to judge the top funnel.
- **The delay, the dripping and the count of showers,** by that model too, and the numbers in the
  warnings, on generated files.
- **That clicks during an outage change no storm, clog or figure,** and that a log with no rows
  changes nothing, by comparing runs on generated files.
- **Reading and writing.** That each named file is read, that a good row is accepted with its own
  gauge, bucket or times, and that a bad row or an open quote is refused with its line's number. That
  the gauges, clicks and outages reach the proved code unchanged. All of the output, which includes
  printing no depth for a ground gauge that's left out. On generated files, each click has to come
  out once in `--csv clicks`, and the report and the four tables have to agree with each other and
  with the log. Naming files again, in part or in another order, may only reorder rows that tie in
  time.
- **That the description of a clog fits real funnels.** The built program is run on 500 simulated
  wet spells with known faults. They include light storms, and clogs above and below that tick from
  one storm into the next. They leave out the missed clogs that are listed under Limits. Sixty of
  them are run again with logged test pours, and with a dead top logger. It hasn't been tried on
  field records.

Ten million clicks take about two seconds and 700 MB, and a second or two more if the files have
quotes. A log of 10,000 outages adds about a second more. The search for clogs slows down if
`--clog-length` is thousands of times `--clog-pause`.
