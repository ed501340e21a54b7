# Notes

## Open questions
- **Is a ground gauge with no click in a light shower broken, or dry?** The clicks can't tell. The
  spec says that a silent gauge never counts as zero, so it's always left out. That makes the share
  of a very light storm too high, since only the wettest spots count.
- **When has dripping ended?** The spec gives no time. A storm ends after two hours with no click,
  and an option changes that.
- **How slow and how even is a clog?** The spec gives no numbers, and there were no field records to
  fit them to. The defaults are a judgment, and options change them.

## Rules that must always hold
1. Every click belongs to one storm or is listed as stray. None is lost or counted twice.
2. Trailing drips stay with their shower, and showers whose dripping overlaps are measured together.
3. A clogged or silent gauge never enters the average, as zero or as anything else.
4. Catching more than the top gauge isn't by itself a fault: that gauge counts in full.
5. A blocked funnel's ticking is recognized, and never joins two storms. Steady rain and dripping
   that dies away aren't taken for a clog.
6. A row that can't be read stops the run, and is never skipped.
