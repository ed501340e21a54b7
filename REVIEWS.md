# Reviews

## 2027-01-09, at 261a6a2

### What was tried
- A model written afresh from README.md and NOTES.md gave the same `--csv storms` and `--csv totals`
  on 4,800 drawn records, with clogs above and below, outages, ties, mixed buckets and overlapping
  files. No run panicked.
- Odd times, buckets, names, quotes, line ends and options. Files that were empty, cut short, pasted
  together, linked or piped, and `--csv clicks` piped back in.
- Ten million clicks on 100 gauges took 1.4 to 2.9 s, even named twice or with 10,000 outages.
- The totals of 24 simulated seasons against the water that really fell, and most of README.md's
  limits.

### Bug: a perfectly even clog is missed if the logger records whole minutes
Gauge b's funnel is blocked, and ticks exactly every 3.5 minutes for nearly six hours, from one storm
almost to the next.

    printf 'gauge,position,mm_per_tip\ntop,above,0.2\na,below,0.2\nb,below,0.2\n' > g.csv
    { echo gauge,time
      for t in 06:00 06:01 06:03 06:04 06:07 12:00 12:02; do echo "top,2026-06-01 $t"; done
      for t in 06:04 06:06 06:09 06:20 12:05; do echo "a,2026-06-01 $t"; done
      for i in $(seq 0 99); do date -u -d "2026-06-01 06:05Z + $((i * 210)) seconds" '+b,%F %R'; done
    } > c.csv
    canopy g.csv c.csv --csv totals

- **The right answer** is `2,1.400,1.000,71.4`: two storms, with b clogged and left out of both. The
  program gives that when the same ticks are written with their seconds (`%T` for `%R`). SPEC.md asks
  for slow, even ticking to be spotted, and README.md allows for loggers of whole minutes. Rule 5 in
  NOTES.md says that a clog is recognized and never joins two storms, except as README.md's limits
  list, and they don't list this.
- **The program gave** `1,1.400,10.500,750.0`, with no warning. The report has one storm, no clog, and
  b counted as working.
- **Its reach.** The written pauses are 3 and 4 minutes, so this does follow the letter of "How it
  decides". Of steady paces from 2 to 10 minutes, nearly all those under 4 were missed, other than 2
  and 3 exactly. With seconds, or with `--clog-spread 50`, none was.

### For the owner to decide
These follow README.md or NOTES.md, but could hurt a user. None brings a warning.

1. **Is the season's share fit to quote when the ground's buckets are large?** README.md says that it
   reads high, but not how far. In 200 simulated storms that averaged 1.5 mm, with no faults, a 0.2 mm
   bucket above and ten of 1 mm below gave 78.7% where the truth was 59.3%. With 0.1 mm above and
   twenty of 0.5 mm below, it was 69.9% for 58.1%. With equal buckets, or storms that averaged 8 mm,
   it was within three points.
2. **Should the totals warn of the storms that they leave out?** Of a 2 mm storm and a 40 mm one, a
   minute's outage of the top gauge 80 minutes after the rain drops the second. The row goes from
   `2,42.000,37.600,89.5` to `1,2.000,1.600,80.0`. NOTES.md's open question is about this.
3. **Should an uneven drip be able to hide a top clog?** The top ticked every 15 minutes for seven
   hours, and one of two ground gauges dripped on at pauses that grew to 110 minutes. No clog was
   found, and the storm had a share of 23.3%. The list of missed clogs doesn't plainly name this.
4. **The limits that were settled earlier now reach the season's figure too.** A ground logger that
   died after one click took it from 80% to 45%. A top funnel that ticked every 130 minutes gave 350%.
5. **Which way does a negative half go?** NOTES.md says that halves are rounded up, but a delay of -9
   seconds (-0.15 minutes) is printed as -0.2.

## 2027-01-09, a second review, at 0ca66f3

### What was tried
- Simulated water that the tests don't have: one coarse bucket among fine ones, very slow dripping,
  fog, thin drizzle, a logger's clock that's wrong, and a longer `--gap`.
- A reader written afresh from README.md and NOTES.md agreed on the rows of 30,000 small files with
  misplaced quotes, commas, spaces and line ends. A non-breaking space at a cell's edge is refused.
- Leap seconds, the years 0 and 9999, durations of 10,000 years, closed output streams, and pipes in
  and out that stalled for two minutes. Nothing panicked or was lost.
- Nearly ten million clicks in 7,300 daily files, also with 2,000 gauges listed, took under 3 s.
  With `--gap 1m` they took 4 s and 3 GB. Ten million even ticks with `--clog-length 24h` took 18 s.

### Bug: one sound ground gauge with a large bucket hides a clog at the top
The top funnel is blocked, and ticks exactly every 20 minutes from one storm to the next. All three
ground gauges are sound. Each catches 5 mm in each storm, and is quiet for nearly seven hours between.

    printf 'gauge,position,mm_per_tip\ntop,above,0.2\na,below,0.2\nb,below,0.2\nc,below,1\n' > g.csv
    at() { g=$1; shift; for m; do date -u -d "2026-06-01 06:00Z + $m minutes" "+$g,%F %T"; done; }
    { echo gauge,time
      at top $(seq 0 20 460)
      for g in a b; do at $g $(seq 1 25) $(seq 431 455); done
      at c $(seq 5 5 25) $(seq 435 5 455)
    } > c.csv
    canopy g.csv c.csv --csv totals

- **The right answer** is `0,,,`: two storms with the top clogged, so neither has a share. The
  program gives that without c's clicks, which only confirm what a and b show. README.md says that
  six such ticks after the ground has gone quiet are a clog, and here there are twenty. Rule 5 in
  NOTES.md says that a clog is recognized and never joins two storms, except as README.md's limits
  list. They list a clog of less than five buckets, "the top gauge's, if those are larger", and not
  this.
- **The program gave** `1,4.800,10.000,208.3`, with no warning. The report has one storm and no
  clog. The loosest `--clog-spread`, with a tiny `--clog-length` and `--clog-pause`, gives the same.
- **Its reach.** It does follow the line in NOTES.md about the largest bucket, so that line and rule
  5 disagree. Under a 0.2 mm top, one ground bucket of 0.5 mm raises the ticks needed from 6 to 16,
  and one of 1 mm to 26. In test/season.py's simulation with ten ground gauges, making one of them 1
  mm let 56 of 306 spells with a top clog get a share, such as 185% or 278%. With 0.2 or 0.5 mm,
  none did.

### For the owner to decide
These follow README.md or NOTES.md, but could hurt a user. None brings a warning, though the report
lists the clogs and strays of 1 to 4.

1. **Should slow dripping cost a drip point its place in the mean?** After 10 mm of rain, three
   gauges dripped on the same curve, halving every 2.4 hours. The one that caught four times as much
   was called clogged, though its pauses grew steadily from 4 to 145 minutes, and the others
   counted. The share was 42.9%, and 89.8% with `--clog-spread 10`. Rules 4 and 5 point the other
   way. Dripping that halved within two hours was never blamed.
2. **Should random clicks in a small bucket count as even?** Taking them many at a time evens them
   out. With 2 mm of fog drip at random times in a dry fortnight, a 0.01 mm gauge under a 0.2 mm top
   lost a neighboring storm as clogged in 71 of 100 runs. With 0.02 mm it was 34, with 0.05 mm 7,
   and with 0.1 mm none.
3. **Should thin, steady drizzle be taken for a top clog?** Twelve hours at 0.5 mm an hour, of which
   a fifth reached the only ground gauge (0.254 mm), gave five storms with the top clogged. With a
   quarter, it was one storm with a share.
4. **Should many strays just before a storm bring a warning?** A ground logger whose clock is an
   hour behind, as when only the top one keeps summer time, took the totals of an hour's storm from
   80% to 20%. Half an hour gave 58%. README.md's limits don't mention clocks.
5. **Should a longer `--gap` hide clogs?** A ground funnel ticked every 10 minutes for four dry
   hours, and the top clicked once more 80 minutes later. That's a clog by default, and the share is
   80%. With `--gap 6h` the dry hours are inside a shower, the gauge counts, and the share is 55%.
6. **Should a copy that has lost its seconds be noticed?** A ground gauge's download that's named
   along with a copy of it in whole minutes, as a spreadsheet may save it, counts twice: 80% became
   160%.
7. **Should a lone top click set the delay?** One that came 110 minutes before a storm took the
   delay from 3 minutes to 113.
