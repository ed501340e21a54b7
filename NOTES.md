# Notes

## Open questions
- **Is a ground gauge with no click in a light shower broken, or dry?** The clicks can't tell. The
  spec says that a silent gauge never counts as zero, so it's always left out. That makes the share
  of a very light storm too high, since only the wettest spots count.
- **Is a gauge that stops partway through a storm silent?** Only one with no click at all is, so a
  logger that dies in mid-storm counts with what it had caught.
- **When has dripping ended?** The spec gives no time. A storm ends after two hours with no click,
  and an option changes that. A gauge that leaks unevenly looks like dripping, and can join storms.
- **How slow and how even is a clog?** The spec gives no numbers, and there were no field records to
  fit them to. The defaults are a judgment, and options change them. If the top funnel and a ground
  one tick together, that looks like drizzle. Both are found if the ground one ticks on for a clog's
  length after the top, and a sound gauge shows the quiet. Otherwise at least one is missed, and its
  ticks can join storms.
- **Can a clog be seen in a light storm?** Not if the funnel holds too little to tick six times. That
  gauge then counts with what it let through in time. Nor is a top clog found whose ticks are more
  than the gap apart, since each one looks like a shower.
- **Whose rain is a blocked top funnel letting through?** Its ticks can't show where one storm's
  water ends, so each goes to the latest storm. The total is kept, but its split is a guess.

## Rules that must always hold
1. Every click belongs to one storm or is listed as stray. None is lost or counted twice.
2. Trailing drips stay with their shower, and showers whose dripping overlaps are measured together.
3. A clogged or silent gauge never enters the average, as zero or as anything else.
4. Catching more than the top gauge isn't by itself a fault: that gauge counts in full.
5. A blocked funnel's ticking is recognized, and never joins two storms. Steady rain and dripping
   that dies away aren't taken for a clog.
6. A row that can't be read stops the run, and is never skipped.

## Other rules
- A shower is a run of top clicks with no pause longer than the gap. Even one click makes a storm.
- A top clog's first tick can start a storm, and its later ones can't.
- A lead that's longer than the gap is cut to the gap. A delay can be negative, by up to the lead.
- A clog is followed both ways from its even stretch, while each pause is slow and within a factor
  of two of the one beside it.
- To look for a clog, a small bucket's clicks are taken as many at a time as come nearest to one top
  bucket. The top gauge's are grouped in the same way, by the largest bucket among the ground gauges
  that count in that storm.
- The top gauge is judged by the ground gauges that count in a storm. Its even stretch has to come
  after their first click, but is followed back past it. If it was clogged, its rain is still shown,
  and may be far off, or even zero.
- A clog's ticks during a storm or its lead belong to that storm. A ground clog's other ticks are
  stray. A top clog's count as rain of the storm before them, but don't add to its length.
- The report joins a gauge's strays in one row while they have the same cause and no pause longer
  than the gap.
- `--csv gauges` gives no depth or delay for a clogged or silent gauge. If the top gauge was
  clogged, the others keep their depths, but have no delay.
- Rows with the same gauge and time all count, with a warning on standard error.
- Plain and zoned times can't be mixed in a run. A plain time may leave out its seconds.
- Files are UTF-8. Extra columns, blank lines and spaces around a cell are ignored. Case matters in a
  gauge's name, but not in a heading or a position.
- A bucket holds from 0.001 to 100 mm, with at most six decimals.
- Depths are printed to three decimals, and shares and minutes to one.
