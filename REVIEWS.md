# Reviews

## 2027-01-09, at 261a6a2

### What was tried
- A model written afresh from README.md and NOTES.md gave the same `--csv storms` and `--csv totals`
  on 4,800 drawn records, with clogs above and below, outages, ties, mixed buckets and overlapping
  files. No run panicked.
- Odd times, buckets, names, quotes, line ends and options. Files that were empty, cut short, pasted
  together, linked or piped, and `--csv clicks` piped back in.
- Ten million clicks on 100 gauges took 1.4 to 2.9 s, even named twice or with 10,000 outages.
- The totals of 24 simulated seasons against the water that really fell, and most of README.md's
  limits.

### Bug: a perfectly even clog is missed if the logger records whole minutes
Gauge b's funnel is blocked, and ticks exactly every 3.5 minutes for nearly six hours, from one storm
almost to the next.

    printf 'gauge,position,mm_per_tip\ntop,above,0.2\na,below,0.2\nb,below,0.2\n' > g.csv
    { echo gauge,time
      for t in 06:00 06:01 06:03 06:04 06:07 12:00 12:02; do echo "top,2026-06-01 $t"; done
      for t in 06:04 06:06 06:09 06:20 12:05; do echo "a,2026-06-01 $t"; done
      for i in $(seq 0 99); do date -u -d "2026-06-01 06:05Z + $((i * 210)) seconds" '+b,%F %R'; done
    } > c.csv
    canopy g.csv c.csv --csv totals

- **The right answer** is `2,1.400,1.000,71.4`: two storms, with b clogged and left out of both. The
  program gives that when the same ticks are written with their seconds (`%T` for `%R`). SPEC.md asks
  for slow, even ticking to be spotted, and README.md allows for loggers of whole minutes. Rule 5 in
  NOTES.md says that a clog is recognized and never joins two storms, except as README.md's limits
  list, and they don't list this.
- **The program gave** `1,1.400,10.500,750.0`, with no warning. The report has one storm, no clog, and
  b counted as working.
- **Its reach.** The written pauses are 3 and 4 minutes, so this does follow the letter of "How it
  decides". Of steady paces from 2 to 10 minutes, nearly all those under 4 were missed, other than 2
  and 3 exactly. With seconds, or with `--clog-spread 50`, none was.

### For the owner to decide
These follow README.md or NOTES.md, but could hurt a user. None brings a warning.

1. **Is the season's share fit to quote when the ground's buckets are large?** README.md says that it
   reads high, but not how far. In 200 simulated storms that averaged 1.5 mm, with no faults, a 0.2 mm
   bucket above and ten of 1 mm below gave 78.7% where the truth was 59.3%. With 0.1 mm above and
   twenty of 0.5 mm below, it was 69.9% for 58.1%. With equal buckets, or storms that averaged 8 mm,
   it was within three points.
2. **Should the totals warn of the storms that they leave out?** Of a 2 mm storm and a 40 mm one, a
   minute's outage of the top gauge 80 minutes after the rain drops the second. The row goes from
   `2,42.000,37.600,89.5` to `1,2.000,1.600,80.0`. NOTES.md's open question is about this.
3. **Should an uneven drip be able to hide a top clog?** The top ticked every 15 minutes for seven
   hours, and one of two ground gauges dripped on at pauses that grew to 110 minutes. No clog was
   found, and the storm had a share of 23.3%. The list of missed clogs doesn't plainly name this.
4. **The limits that were settled earlier now reach the season's figure too.** A ground logger that
   died after one click took it from 80% to 45%. A top funnel that ticked every 130 minutes gave 350%.
5. **Which way does a negative half go?** NOTES.md says that halves are rounded up, but a delay of -9
   seconds (-0.15 minutes) is printed as -0.2.
