# Rain Through the Canopy

`canopy` builds storms from the clicks of one rain gauge above a forest and many below it. It keeps
trailing drips with their shower, spots blocked funnels, and reports each storm's rainfall, its delay
at ground level and the share that reached the ground.

    stet release -o out/canopy
    out/canopy example/gauges.csv example/clicks.csv

    58 clicks: 53 in 3 storms, 5 stray

    Storms (depths in mm, times in minutes)
    Storm  Start                Length  Showers   Rain  Ground  Share  Delay  Dripping  Gauges
        1  2026-06-01 06:00:00   245.0        2  2.400   1.890  78.8%    7.0      45.0     3/3
        2  2026-06-02 15:00:00    42.0        1  1.200   0.800  66.7%    8.0      27.0     1/3
        3  2026-06-03 21:30:00     0.0        1  0.200       -      -      -         -     0/3

    Left out of the averages
    Storm  Gauges
        2  oak (clogged), spruce (silent)
        3  beech (silent), oak (silent), spruce (silent)

    Clogged funnels
    Gauge  From                 To
    oak    2026-06-02 15:10:00  2026-06-02 16:43:00

    Stray clicks
    Gauge  From                 To                   Clicks  Cause
    beech  2026-06-02 04:40:00  2026-06-02 04:40:00       1  no rain
    oak    2026-06-02 15:56:00  2026-06-02 16:43:00       4  clog

For CSV in place of the report, add `--csv storms`, `--csv gauges` (each ground gauge in each storm)
or `--csv clicks` (each click with its storm, and then the strays).

## Input
- **The first file lists the gauges,** in the columns `gauge`, `position` and `mm_per_tip`. One
  gauge's position is `above`, and the others' is `below`.
- **The other files have a row for each click,** in any order, in the columns `gauge` and `time`. A
  time is either plain, as in `2026-06-01 14:05:30`, or zoned, as in `2026-06-01T14:05:30+02:00`.
  Zoned times are printed in UTC. Use them if your loggers follow daylight saving time.
- **Downloads may overlap.** For each gauge and instant, however it's written, the number of clicks
  is the most rows that any one file has. The other rows are copies, and appear in no count, figure
  or table. A warning on standard error gives their number. So a minute's clicks that are split
  between two files can be undercounted, if the logger records whole minutes.
- **Rows that repeat within a file all count,** with a warning of their own, since such a logger
  repeats a time in heavy rain. So downloads that are pasted into one file still count twice.
- **A row is one line,** in every file, and so is a header. A quoted cell that isn't closed on the
  line where it opens stops the run, even in a column that's ignored. So a ditto mark (`"`) is
  refused, and so is a real note of several lines.

The exit code is 1 for a mistake in a file, 2 for a wrong option or a file that can't be read, and 3
if output was lost. A pipe that closes early ends the command quietly, with 141.

## How it decides
- **A storm** starts with a click at the top, and ends at the last click before a quiet of more than
  `--gap` (2h) on all the gauges. So a shower that begins while the last one drips, or within the gap
  of its last drip, joins that storm. Ground clicks up to `--lead` (10m) before the start belong to
  it too, since rain begins before the top bucket fills. The remaining clicks are stray.
- **A clog** is ticking that goes on outside any shower for `--clog-length` (1h) and at least five
  pauses. Each pause is at least `--clog-pause` (2m), and the longest is at most `--clog-spread` (30)
  percent more than the shortest. A smaller bucket's clicks are taken as many at a time as come
  nearest to one top bucket, so a gauge with half the bucket needs eleven clicks, and not six.
- **A clog's ticks** don't keep a storm going, and the gauge is left out of every storm within the
  gap of the clog. If the top gauge ticks like that once the ground has gone quiet, those storms have
  no mean, share, delay or dripping. Its ticks still count as rain, of the latest storm, and while
  they last, a click on the ground can start a storm.
- **Ground** is the mean catch of the gauges that clicked and weren't clogged, and **Share** is that
  over the rain. It may be more than 100%. With no such gauge, both are unknown.
- **Delay** is the median of those gauges' waits from the top gauge's first click to their own.
  **Dripping** is the time from the top gauge's last click to their last.

## Limits
- **A gauge with no click in a storm is left out,** though it may only have been dry. So a very light
  storm's share reads high.
- **A logger that dies in mid-storm counts with what it caught, and a dead top gauge gives no
  storm.** The clicks alone can't show either. The share is then too low, or too high if the top one
  died. Steady rain that only the top or only the ground recorded can be taken for a clog.
- **The default gap and the description of a clog are a judgment.** A gauge that leaks unevenly looks
  like dripping, and can join storms. So can a clog that's missed, which also counts in the average.
  These clogs are missed:
  - One that lets through less than five buckets (the top gauge's, if those are larger) between two
    showers or after the last, as is usual in a light storm.
  - One that stumbles, with a lost click, a bounce or a repeated row, unless the ticking on one side
    is enough by itself. The other side may still be taken for drips.
  - One at the top with no drip before it in its storm. A longer `--lead` helps.
  - One at the top whose ticks are, or slow to, more than the gap apart. Each looks like a shower.
  - The top funnel and a ground one ticking together, which looks like drizzle.
- **A sound gauge that ticks like a clog is left out,** as with dew at the same time on six dry days,
  or a drip point in very light drizzle. The report shows it as clogged, and that's safer than
  averaging a blocked one.
- **A blocked top funnel's ticks go to the latest storm.** Only their total is sure.

## What's proved
These hold for the whole analysis, with the options that were given and the clogs that it reports.
They're about runs that finish: it isn't proved that the program never stops with a panic.

- **Copies.** For each gauge and instant, the analysis is given as many clicks as the most that were
  read from any one file. The other rows are counted as copies.
- **Clicks.** Each of those clicks is in exactly one storm or among the strays. No top click is
  stray, so the storms' rain adds up to all that the top gauge recorded.
- **Storms.** A storm takes every drip up to the gap after its last one, and the next storm starts
  later than that. A storm never spans a longer quiet, even if a recognized clog ticks through it,
  above or below.
- **Clogs on the ground.** Ticking outside any shower that's slow, even and long enough, as described
  above, is always recognized, and is followed while it keeps pace. Nothing else is taken for a
  clog. So a gauge isn't blamed if each of its clicks is in a shower or within `--clog-length` before
  one, or if its pauses lengthen by more than the spread in every five. When a small bucket's clicks
  are taken several at a time, only the first five pauses and `--clog-length` of such ticking are
  sure to be in the clog.
- **Gauges.** A ground gauge counts in a storm just when it clicked and had no recognized clog within
  the gap, however much it caught. Its depth, and the top gauge's, is its clicks times its bucket.
- **Averages.** The mean and the share come from the gauges that count and no others, and the mean is
  never zero. They're unknown just when no gauge counts, or a top clog was within the gap. No tick of
  a recognized clog is ever part of a share.
- **Rows.** A file that's accepted was read to its end, and each row that the CSV library finds after
  the header is read as one gauge or one click, unless it's a blank line. No row or header has a line
  break in a cell, so none hides another line. If a row is refused, no report or table is printed.

## What's only tested
- **Clogs at the top.** The search is the proved one, but which clicks it's given is only tested. A
  slow model, which finds its own clogs, is compared with the whole analysis on generated clicks. On
  such clicks, a ground gauge that's silent or clogged throughout has to change no storm, and even
  ticking at the top has to be one whole clog or none.
- **The delay, the dripping and the count of showers,** by that model too, and the numbers in the
  warnings, on generated files.
- **Reading and writing.** That each named file is read, that a good row is accepted with its own
  gauge and time, that a bad row or an open quote is refused with its line's number, that what was
  read reaches the search for copies unchanged, and all of the output. On generated files, each click
  has to come out once in `--csv clicks`, and the report and the three tables have to agree. Naming
  files again, in part or in another order, may only reorder rows that tie in time.
- **That the description of a clog fits real funnels.** The built program is run on 500 simulated wet
  spells with known faults. They include light storms, and clogs above and below that tick from one
  storm into the next. They leave out the missed clogs that are listed under Limits. It hasn't been
  tried on field records.

Ten million clicks take about two seconds and 700 MB, and a second or two more if the files have
quotes. The search for clogs slows down if `--clog-length` is thousands of times `--clog-pause`.
