# Notes

## Open questions
- **Is a ground gauge with no click in a light shower broken, or dry?** The clicks can't tell. The
  spec says that a silent gauge never counts as zero, so it's always left out. That makes the share
  of a very light storm too high, since only the wettest spots count.
- **Is a gauge that stops partway through a storm silent?** Only one with no click at all is, so a
  logger that dies in mid-storm counts with what it had caught. One click beside a sound gauge can
  halve the share. If it was the only ground gauge, steady rain is then taken for a top clog.
  Leaving out a gauge that stops early would also drop the driest spots.
- **What if the top gauge is dead?** There's then no storm. The ground's clicks are listed as stray,
  and steady rain as a clog in every funnel. If it dies in mid-storm, the share is far too high.
  Several ground gauges that click together could instead make a storm with no rain figure.
- **When has dripping ended?** The spec gives no time. A storm ends after two hours with no click,
  and an option changes that. A gauge that leaks unevenly looks like dripping, and can join storms.
- **How slow and how even is a clog?** The spec gives no numbers, and there were no field records to
  fit them to. The defaults are a judgment, and options change them. A clog that's missed counts in
  the average, and its ticks can join storms. These are missed:
  - One that lets through less than five buckets between two showers, or after the last. That's
    five of the top gauge's, if those are larger. It's usual in a light storm.
  - One that stumbles, with a lost click, a bounce or a repeated row, unless the ticking on one side
    is enough by itself. The other side may still be taken for drips. Allowing one odd pause would
    find more clogs, and blame more sound gauges.
  - One at the top with no drip before it in its storm. A short shower's drips can be over, and
    stray, before a blocked top funnel first ticks. A longer `--lead` helps.
  - One at the top whose ticks are more than the gap apart, since each looks like a shower. Nor is
    one followed once it slows to that, so a later storm can get a share from it.
  - The top funnel and a ground one ticking together, which looks like drizzle. Both are found if
    the ground one ticks on after the top for long enough to be a clog by itself, and a sound gauge
    shows the quiet. A vote among the ground gauges would find more, but dead loggers would vote too.
- **Should a sound gauge that ticks like a clog be left out?** It is, in two known cases. One is a
  drip point that catches over five times a drizzle so light that the top gauge waits an hour between
  clicks. Waiting until the top's next click is overdue would spare it, and miss more short clogs.
  The other is a click of dew at the same time on six dry days in a row, which can cost the gauge the
  storm before. A longest pause for a clog would spare that.
- **Whose rain is a blocked top funnel letting through?** Its ticks can't show where one storm's
  water ends, so each goes to the latest storm. The total is kept, but its split is a guess.

## Rules that must always hold
1. Every click belongs to one storm or is listed as stray. None is lost or counted twice. Each
   click line of an accepted file is such a click, or a copy of one that another file has.
2. Trailing drips stay with their shower, and showers whose dripping overlaps are measured together.
3. A clogged or silent gauge never enters the average, as zero or as anything else.
4. Catching more than the top gauge isn't by itself a fault: that gauge counts in full.
5. A blocked funnel's ticking is recognized, and never joins two storms. Steady rain and dripping
   that dies away aren't taken for a clog. The open questions list where this still fails.
6. A row that can't be read stops the run, and is never skipped. A row is one line.
7. Naming a file again, adding part of one, or reordering the files changes nothing on standard
   output, except the order of rows that tie in time.

## Other rules
- A shower is a run of top clicks with no pause longer than the gap. Even one click makes a storm.
- A top clog's first tick can start a storm, and its later ones can't.
- A lead that's longer than the gap is cut to the gap. A delay can be negative, by up to the lead.
  Dripping is zero if the ground stopped before the top did.
- A clog is followed both ways from its even stretch, while each pause is slow and within a factor
  of two of the one beside it.
- To look for a top clog, its clicks are taken as many at a time as come nearest to the largest
  bucket among the ground gauges that count in that storm.
- The top gauge is judged by the ground gauges that count in a storm. Its even stretch has to come
  after their first click, but is followed back past it. If it was clogged, its rain is still shown,
  and may be far off, or even zero.
- A clog's ticks during a storm or its lead belong to that storm. A ground clog's other ticks are
  stray. A top clog's count as rain of the storm before them, but don't add to its length.
- The report joins a gauge's strays in one row while they have the same cause and no pause longer
  than the gap.
- `--csv gauges` gives no depth or delay for a clogged or silent gauge. If the top gauge was
  clogged, the others keep their depths, but have no delay.
- Times are kept to the microsecond, so two that differ only beyond that are the same instant.
- Plain and zoned times can't be mixed in a run. A plain time may leave out its seconds.
- Files are UTF-8. Extra columns, blank lines and spaces around a cell are ignored. Case matters in a
  gauge's name, but not in a heading or a position.
- A line ends with LF or CR LF. A CR by itself is text inside quotes, and stops the run elsewhere.
- A bucket holds from 0.001 to 100 mm, with at most six decimals.
- Depths are printed to three decimals, and shares and minutes to one.
