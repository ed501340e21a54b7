# Rain Through the Canopy

`canopy` tells forest researchers how much of the rain gets through the trees. It reads the clicks
of tipping-bucket gauges, one above the canopy and many below it, and divides them into storms. It
keeps trailing drips with their shower and spots blocked funnels. Then it reports each storm's
rainfall, its delay at ground level and the share that reached the ground.

## A first run
You need two CSV files. The first lists the gauges, with the depth of rain that fills each bucket.
Just one gauge is `above` the canopy. This is example/gauges.csv:

    gauge,position,mm_per_tip
    tower,above,0.2
    beech,below,0.2
    oak,below,0.2
    spruce,below,0.254

The second has a row for each click, in any order. This is how example/clicks.csv begins:

    gauge,time
    tower,2026-06-01 06:00
    tower,2026-06-01 06:04
    tower,2026-06-01 06:05
    oak,2026-06-01 06:06

Build the program, and run it on those files:

    stet release -o out/canopy
    out/canopy example/gauges.csv example/clicks.csv

It prints this report:

    58 clicks: 53 in 3 storms, 5 stray

    Storms (depths in mm, times in minutes)
    Storm  Start                Length  Showers   Rain  Ground  Share  Delay  Dripping  Gauges
        1  2026-06-01 06:00:00   245.0        2  2.400   1.890  78.8%    7.0      45.0     3/3
        2  2026-06-02 15:00:00    42.0        1  1.200   0.800  66.7%    8.0      27.0     1/3
        3  2026-06-03 21:30:00     0.0        1  0.200       -      -      -         -     0/3

    Left out of the averages
    Storm  Gauges
        2  oak (clogged), spruce (silent)
        3  beech (silent), oak (silent), spruce (silent)

    Clogged funnels
    Gauge  From                 To
    oak    2026-06-02 15:10:00  2026-06-02 16:43:00

    Stray clicks
    Gauge  From                 To                   Clicks  Cause
    beech  2026-06-02 04:40:00  2026-06-02 04:40:00       1  no rain
    oak    2026-06-02 15:56:00  2026-06-02 16:43:00       4  clog

- **Gauges** is how many ground gauges count, which are those that clicked and weren't clogged or
  out of service.
- **Ground** is their mean catch, and **Share** is that over the rain. It may be more than 100%.
- **Delay** is the median of their waits from the top gauge's first click to their own.
- **Dripping** is the time from the top gauge's last click to their last.
- A dash is a figure that's unknown, and a stray click is one that's in no storm.

For a season's share, ask for the totals:

    out/canopy example/gauges.csv example/clicks.csv --csv totals

    canopy: warning: the totals leave out 1 storm: 1 with 0.200 mm of rain
    storms,rain_mm,ground_mm,share_percent
    2,3.600,2.690,74.7

Only storms that have a share are added up, so `rain_mm` can be less than the record's rainfall.

## Options
| Option | Default | What it does |
|-|-|-|
| `--csv TABLE` | | It prints `storms`, `gauges` (each ground gauge in each storm), `clicks` (each with its storm, and then the strays) or `totals`, in place of the report. |
| `--outages FILE` | | It reads a log of when gauges were out of service. |
| `--gap TIME` | 2h | A storm ends after a longer quiet than this. |
| `--lead TIME` | 10m | Ground clicks this long before a storm belong to it. It's cut to the gap. |
| `--clog-pause TIME` | 2m | A clog's ticks are at least this far apart. |
| `--clog-length TIME` | 1h | A clog ticks for at least this long without rain. |
| `--clog-spread N` | 30 | A clog's longest pause is at most this many percent more than its shortest. |

## Your own files
A time is either plain, as in `2026-06-01 14:05:30`, or zoned, as in `2026-06-01T14:05:30+02:00`. Use
zoned times if your loggers follow daylight saving time. They're printed in UTC.

You may name several files of clicks, and they may overlap. For each gauge and instant, the number of
clicks is the most rows that any one file has. The other rows are copies, and are dropped.

A log of outages says when gauges were dead, blocked or being tested. This is example/outages.csv:

    gauge,from,to,note
    beech,2026-06-02 04:30,2026-06-02 04:50,test pour
    spruce,2026-06-02 12:00,,battery flat
    tower,2026-06-03 20:00,2026-06-03 21:00,mast lowered

An outage includes both ends, and an empty end is open. The gauge `*` is every gauge. With this log,
spruce is out of service in the example's second storm, and the third storm's rain is unknown.

## Warnings and errors
Four warnings may come on standard error:
1. Copies were dropped, since the files overlap.
2. Rows repeat within a file. They all count, since a logger of whole minutes repeats a time in
   heavy rain.
3. A clock may be wrong. This names each ground gauge whose strays with the cause `no rain` number at
   least 10, and are more than 5% of its clicks outside its outages.
4. The totals leave out storms that have no share. `--csv storms` shows which they are.

The exit code is 1 for a mistake in a file, 2 for a wrong option or a file that can't be read, and 3
if output was lost. A pipe that closes early ends the command quietly, with 141.

## How it decides
NOTES.md has the finer rules.
- **A storm** starts with a click at the top, and ends at the last click before all the gauges are
  quiet for more than the gap. So a shower that begins while the last one drips joins that storm.
- **A clog** is slow, even ticking outside any shower, as the three `--clog` options describe, with
  at least five pauses. Pauses that all begin and end on whole minutes may differ by one minute,
  whatever the spread. A smaller bucket's clicks are taken as many at a time as come nearest to one
  top bucket, so a gauge with half the bucket needs eleven clicks, and not six. The top funnel is
  clogged if it ticks like that once the ground has gone quiet.
- **A clog or an outage** leaves its gauge out of every storm within the gap of it. If that's the top
  gauge, those storms have no mean, share, delay or dripping, and after an outage no showers or rain.
  A clog's ticks don't keep a storm going, and a click during its gauge's outage is stray.
- **While the top gauge is clogged or out,** a click on the ground can start a storm.

## Limits
The default gap and the description of a clog are a judgment. **A fault that's missed reaches the
totals too.** A ground logger that died after one click took them from 80% to 45%, with no warning. A
top funnel that ticked every 130 minutes gave 350%, and the only warning was that its later ticks
were storms with no share.

### Light rain and large buckets
- A gauge with no click in a storm is left out, though it may only have been dry. So a very light
  storm's share reads high, and the totals do too, by less. If every ground gauge stayed dry, the
  storm isn't in the totals at all.
- Large ground buckets make that much worse. In simulated storms that averaged 1.5 mm, buckets of
  1 mm under a 0.2 mm top gave 79% where the truth was 59%, and 0.5 mm under 0.1 mm gave 70% for 58%.
  With equal buckets, or storms that averaged 8 mm, the totals were within three points.
- One early click at the top sets a storm's delay, even if the rain came up to the gap later.

### Dead loggers and test pours
- Unless the log has it, a logger that dies in mid-storm counts with what it caught, a dead top gauge
  gives no storm, and a test pour is rain. A dead logger makes the share too low, or too high if it's
  the top one. Steady rain that only the top or only the ground recorded can be taken for a clog.
- The log is taken at its word. Real rain during an outage is stray, and even a short outage costs
  that gauge's figures in every storm within the gap. While the top gauge is out, a lone click of dew
  on the ground makes a storm.

### Clocks and files
- The loggers' clocks have to agree, since no time is corrected. Drips that miss their rain are
  stray, which lowers the share.
- A wrong clock brings no warning if it makes few clicks stray. A ground clock that's ahead by less
  than the gap mostly just adds to the delay. Fog or a dead top logger can bring the warning when the
  clocks are right.
- Downloads that are pasted into one file count twice. So does a copy of a download that has lost its
  seconds, if it's named with the original.
- A quote that isn't closed on its line stops the run, even in a column that's ignored. So a ditto
  mark (`"`) is refused, and so is a note of several lines.

### Loggers that record whole minutes
- A minute's clicks that are split between two files can be undercounted.
- A clog is missed if a slight wobble is written as pauses of 2, 3 and 4 minutes, or a pause is
  written as less than `--clog-pause`. With `--clog-pause 150s`, that hides ticks 170 seconds apart.
- Slow dripping can look like a clog, as when its pauses take an hour to grow from 2 minutes to 3.

### Clogs that are missed
A missed clog counts in the average, and can join storms. So can a gauge that leaks unevenly, which
looks like dripping. A clog in any funnel is missed if:
- It lets through less than five buckets (the top gauge's, if those are larger) between two showers
  or after the last, as is usual in a light storm.
- It stumbles, with a lost click, a bounce or a repeated row, unless the ticking on one side is
  enough by itself. The other side may still be taken for drips.
- The top funnel and a ground one tick together, which looks like drizzle.

A clog on the ground is also missed if:
- It ticks only between top clicks that are within the gap of each other. So a longer `--gap` hides
  more clogs.
- It ticks only while the top gauge is out. Its ticks can then start storms, and the gauge is shown
  as working.

A clog at the top is also missed if:
- It lets through less than five of the smallest bucket among the ground gauges that count. Under a
  0.2 mm top, it needs 16 ticks if that's 0.5 mm, and 26 if it's 1 mm.
- Any gauge that counts drips on, however unevenly, with pauses within the gap.
- No drip comes before it in its storm. A longer `--lead` helps.
- Its ticks are, or slow to, more than the gap apart, so that each looks like a shower.
- Its storm's only drips are from gauges that are out of service.

When a top clog is found, its ticks go to the latest storm, and only their total is sure.

### Sound gauges that look clogged
A gauge that ticks like a clog is left out, which is safer than averaging a blocked one. That can
happen with:
- Dew at the same time on six dry days, or a drip point in very light drizzle.
- A drip point whose dripping takes over two hours to halve, while gauges that catch less count.
- Random fog drip in a very small bucket, since taking many clicks at a time evens them out.
- The top gauge in thin, steady drizzle, if so little gets through that the ground seems quiet.

### Long records
Ten million clicks take about two seconds and 700 MB. Quotes in the files add a second or two, and a
log of 10,000 outages about one. The search for clogs slows down if `--clog-length` is thousands of
times `--clog-pause`.

## What's proved
The proofs run from the clicks as they were read to the figures before they're printed. A clog here
is one that the program found, so **a clog that's missed can still spoil a figure.** It isn't proved
that the program never stops with a panic.

- **Rows.** A file that's accepted was read to its end, and each row that isn't blank is one gauge,
  click or outage, on one line. If a row is refused, no report or table is printed. Copies are
  dropped and counted just as described above.
- **Clicks.** Each click is in exactly one storm or is stray. It's stray as out of service just when
  it's in an outage of its gauge, and the points below leave such clicks aside. No other top click is
  stray, so the storms' rain adds up to all of them, unless an outage leaves some of it unknown.
- **Storms.** A storm starts as described above. It takes each drip that comes within the gap of its
  last rain or drip, and the next storm starts later than that. It never spans a longer quiet, even
  if a clog ticks through it. While the top is clogged or out, no ground click is stray unless it's a
  clog's tick.
- **Clogs on the ground.** Ticking that fits the description of a clog is always found, and is
  followed while it keeps pace. Nothing else is taken for one, and an outage of the top gauge counts
  as a shower. If clicks are taken several at a time, only the first five pauses, and at least
  `--clog-length`, are sure to be in the clog. Ticking that's perfectly even, and slow and long
  enough, is found even if its logger drops the seconds. That takes a `--clog-pause` and a
  `--clog-length` of whole minutes, and no shower in its first or last minute.
- **Gauges.** A ground gauge counts just when it clicked and had no outage or clog within the gap,
  however much it caught. Any gauge is out of service just when it had an outage within the gap, and
  a storm's rain and showers are unknown just when the top one is. Each depth is the gauge's clicks
  times its bucket.
- **Averages.** The mean and the share come from just the gauges that count, and the mean is never
  zero. They're unknown just when no gauge counts, or a top clog or outage was within the gap. No
  share uses a clog's tick, or a gauge that was out for any of the storm or its lead.
- **Totals.** They add up just the storms that have a share, and are empty just when there's none.
  Their share is the ground over the rain, and apart from rounding it lies between those storms'
  lowest and highest shares.
- **Warnings.** They're listed in the order above. If any storm has no share, that warning is passed
  for printing before the totals are. The storms and the known rain that are counted for it are just
  those that the totals lack. Given the strays and each gauge's clicks in the storms, a gauge is
  picked for the warning of clocks just when it meets the rule, and with the right counts.

## What's only tested
- **Clogs at the top** use the proved search, but which clicks it's given is only tested. A slow
  model is compared with the whole analysis on generated clicks and logs. The model also checks the
  delay, the dripping and the count of showers.
- **Reading** is tested: splitting a file into rows, finding its header and its blank lines, and that
  each named file is read. Each good row has to reach the proved code unchanged, and each bad one has
  to be refused with its line's number.
- **All of the output** is tested, including the warnings' words and numbers, and that the totals are
  given all the storms. On generated files, the report and the four tables have to agree.
- **Comparing runs on generated files** tests that clicks during an outage change no storm, clog or
  figure, that an empty log changes nothing, and that naming files again only reorders rows that tie.
- **That the description of a clog fits real funnels** is tested on 500 simulated wet spells with
  known faults, which leave out the missed clogs above. It hasn't been tried on field records.

To run the proofs and the tests, use `stet prove` and `stet test --scripts`. The analysis begins in
src/survey.stet, and the tests of whole runs are in src/end_to_end, by subject.
