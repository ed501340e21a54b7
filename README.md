# Rain Through the Canopy

`canopy` builds storms from the clicks of one rain gauge above a forest and many below it. It keeps
trailing drips with their shower, spots blocked funnels, and reports each storm's rainfall, its delay
at ground level and the share that reached the ground.

    stet release -o out/canopy
    out/canopy example/gauges.csv example/clicks.csv

    58 clicks: 53 in 3 storms, 5 stray

    Storms (depths in mm, times in minutes)
    Storm  Start                Length  Showers   Rain  Ground  Share  Delay  Dripping  Gauges
        1  2026-06-01 06:00:00   245.0        2  2.400   1.890  78.8%    7.0      45.0     3/3
        2  2026-06-02 15:00:00    42.0        1  1.200   0.800  66.7%    8.0      27.0     1/3
        3  2026-06-03 21:30:00     0.0        1  0.200       -      -      -         -     0/3

    Left out of the averages
    Storm  Gauges
        2  oak (clogged), spruce (silent)
        3  beech (silent), oak (silent), spruce (silent)

    Clogged funnels
    Gauge  From                 To
    oak    2026-06-02 15:10:00  2026-06-02 16:43:00

    Stray clicks
    Gauge  From                 To                   Clicks  Cause
    beech  2026-06-02 04:40:00  2026-06-02 04:40:00       1  no rain
    oak    2026-06-02 15:56:00  2026-06-02 16:43:00       4  clog

For CSV in place of the report, add `--csv storms`, `--csv gauges` (each ground gauge in each storm)
or `--csv clicks` (each click with its storm, and then the strays).

## Input
- **The first file lists the gauges,** in the columns `gauge`, `position` and `mm_per_tip`. One
  gauge's position is `above`, and the others' is `below`.
- **The other files have a row for each click,** in any order, in the columns `gauge` and `time`. A
  time is either plain, as in `2026-06-01 14:05:30`, or zoned, as in `2026-06-01T14:05:30+02:00`.
  Zoned times are printed in UTC. Use them if your loggers follow daylight saving time.

The exit code is 1 for a mistake in a file, 2 for a wrong option or a file that can't be read, and 3
if output was lost.

## How it decides
- **A storm** starts with a click at the top, and ends at the last click before a quiet of more than
  `--gap` (2h) on all the gauges. So a shower that begins while the last one drips, or within the gap
  of its last drip, joins that storm. Ground clicks up to `--lead` (10m) before the start belong to
  it too, since rain begins before the top bucket fills. The remaining clicks are stray.
- **A clog** is ticking that goes on outside any shower for `--clog-length` (1h) and at least five
  pauses. Each pause is at least `--clog-pause` (2m), and the longest is at most `--clog-spread` (30)
  percent more than the shortest. Its ticks don't keep a storm going, and the gauge is left out of
  every storm within the gap of the clog. If the top gauge ticks like that once the ground has gone
  quiet, those storms have no ground figures, and while it ticks, a click on the ground starts a storm.
- **Ground** is the mean catch of the gauges that clicked and weren't clogged, and **Share** is that
  over the rain. It may be more than 100%. With no such gauge, both are unknown.
- **Delay** is the median of those gauges' waits from the top gauge's first click to their own.
  **Dripping** is the time from the top gauge's last click to their last.

## What's proved
- Every click that was read is in exactly one storm or among the strays, and no top click is stray.
- A storm takes every drip up to the gap after its last one, and the next storm starts later than
  that. A storm never spans a longer quiet, even if a recognized clog ticks through it.
- A ground gauge counts in a storm just when it clicked and had no recognized clog within the gap,
  however much it caught. Its depth, and the top gauge's, is its clicks times its bucket.
- The mean and the share come from the gauges that count and no others, and the mean is never zero.
  They're unknown just when no gauge counts, or the top gauge was clogged.

## What's only tested
Recognizing clogs, the delay, the dripping, the count of showers, reading the files and writing the
output. Dividing and measuring are proved separately, so passing each the right options, storms and
clogs is only tested too. Besides examples, the tests compare with a slow model on generated clicks,
and run the built program on 300 simulated storms with known faults. It hasn't been tried on field
records.

Ten million clicks take about two seconds and 700 MB.
