# Notes

## Rules that must always hold
1. Every click belongs to one storm or is listed as stray. None is lost or counted twice. Each
   click line of an accepted file is such a click, or a copy of one that another file has.
2. Trailing drips stay with their shower, and showers whose dripping overlaps are measured together.
3. A gauge that's clogged, silent or out of service never enters the average, as zero or as anything
   else. No depth, mean or share rests on a gauge that was out of service within the gap of that
   storm, and its depth is never shown as zero.
4. Catching more than the top gauge isn't by itself a fault: that gauge counts in full.
5. A blocked funnel's ticking is recognized, and never joins two storms. Steady rain and dripping
   that dies away aren't taken for a clog. README.md's limits list where this fails. Perfectly even
   ticking is found if it's slow and long enough by its times as they're written, even in whole
   minutes, or beside one large bucket. A pause that's written as less than `--clog-pause` isn't
   slow.
6. A row that can't be read stops the run, and is never skipped. A row is one line, and so is a
   header.
7. Naming a file again, adding part of one, or reordering the files changes nothing on standard
   output, except the order of rows that tie in time.
8. A click during its gauge's outage is stray, and is neither rain nor a drip. Adding or removing
   such clicks changes no storm, clog or figure, only the strays, the count of clicks and the warning
   of copies.
9. A log of outages with no rows changes nothing. One of thousands of rows stays quick on millions
   of clicks.
10. The share in `--csv totals` is one that a researcher can quote for the record: each storm weighs
    in it by its rain. Its rain and its ground come from the same storms, those that have a share.
    The totals never leave out a storm without saying so.
11. A warning changes no figure and no exit code. Warnings come before the output, in the order
    copies, repeats, clocks, storms left out.

## Other rules

### Storms
- A shower is a run of top clicks with no pause longer than the gap. Even one click makes a storm.
- A delay can be negative, by up to the lead. Dripping is zero if the ground stopped before the top.

### Clogs
- A time is on a whole minute if its seconds are zero, whether or not they're written. Where clicks
  are taken several at a time, only those that begin or end a pause have to be.
- A clog is followed both ways from its even stretch, while each pause is slow and within a factor
  of two of the one beside it. It may run across an outage of its gauge, if the remaining clicks
  keep pace.
- The top funnel is judged in each storm as its ticks still hold it together, by the ground gauges
  that count in the whole of that storm. A drip in any of those shows possible rain. The top's clicks
  are taken as many at a time as come nearest to the smallest of their buckets. Its even stretch has
  to come after their first click, but is followed back past it.
- A clog's ticks during a storm or its lead belong to that storm, and a ground clog's other ticks
  are stray. A top clog's others count as rain of the storm before them, but don't add to its length,
  and only its first tick can start a storm. That rain is still shown, and may be far off, or even
  zero, unless the top gauge was out of service too.

### Outages
- A gauge within the gap of its outage is `out of service`, even if it was also clogged or silent.
  The gap is measured from the storm's start and end, so its lead and a top clog's later ticks don't
  count. The gauge's remaining clicks still belong to the storm, and keep it going.
- When ground clogs are sought, the top gauge is taken to have clicked throughout its outages, so
  those join the showers within the gap of them. An outage doesn't itself start a storm or keep one
  going.
- A log's rows may repeat, overlap and come in any order. If `--outages` is given more than once, the
  rows of all the logs count. `*` is every gauge, the top one too, even if a gauge has that name.

### Input
- Files are UTF-8. Extra columns, blank lines and spaces around a cell are ignored. Case matters in a
  gauge's name, but not in a heading or a position.
- A line ends with LF or CR LF. A CR by itself is text inside quotes, and stops the run elsewhere.
- A bucket holds from 0.001 to 100 mm, with at most six decimals.
- Times are kept to the microsecond, so two that differ only beyond that are the same instant. A
  copy is found by its instant, however that's written, and appears in no count, figure or table.
- Plain and zoned times can't be mixed in a run. The log of outages is read last, so it gets the
  blame if it differs from the clicks. A plain time may leave out its seconds.

### Output
- The report joins a gauge's strays in one row while they have the same cause and no pause longer
  than the gap.
- `--csv gauges` gives no depth or delay for a gauge that's clogged, silent or out of service. If
  the top gauge was clogged or out of service, the others keep their depths, but have no delay.
- The totals add each storm's ground depth rounded down to a millionth of a millimeter, and round
  only the sums for printing. So a total or a share that's just on a half may be printed one digit
  lower. With no storm to add up, their row is `0,,,`.
- Only the totals warn of the storms that they leave out, as in `3 storms: 2 with 0.600 mm of rain, 1
  with unknown rain`. A storm's rain is known just when `--csv storms` shows it, so a clogged top
  gauge's is known.
- The warning of clocks gives each gauge's strays and clicks, as in `a (19 of 24), b (10 of 12)`. Its
  clicks include a clog's ticks, but no copies.
- Counts have commas, as in 1,200, in the warnings and the report's first line, but in no table.
- Depths are printed to three decimals, and shares and minutes to one. Halves are rounded away from
  zero, so a delay of -9 seconds is -0.2 minutes.
