#!/usr/bin/env python3
"""Runs the built program on three million clicks, with and without a log of 20,000 outages."""
import datetime
import os
import random
import subprocess
import time

DAYS, MINUTES = 1000, 100
NAMES = ["top"] + [f"g{number}" for number in range(29)]
dates = [str(datetime.date(2020, 1, 1) + datetime.timedelta(days=day)) for day in range(DAYS)]
clocks = [f"{minute // 60:02}:{minute % 60:02}" for minute in range(MINUTES)]
random.seed(1)

with open("plot.csv", "w") as out:
    out.write("gauge,position,mm_per_tip\ntop,above,0.2\n")
    out.writelines(f"{name},below,0.2\n" for name in NAMES[1:])

# Every gauge clicks once a minute, in a shower at the start of each day.
with open("showers.csv", "w") as out:
    out.write("gauge,time\n")
    for date in dates:
        out.write("".join(f"{name},{date} {clock}\n" for clock in clocks for name in NAMES))

lost = set()
with open("log.csv", "w") as out:
    out.write("gauge,from,to\n")
    for _ in range(20_000):
        gauge, date = random.choice(["*", random.choice(NAMES)]), random.choice(dates)
        first = random.randrange(MINUTES - 1)
        last = first + random.randrange(2)
        out.write(f"{gauge},{date} {clocks[first]},{date} {clocks[last]}\n")
        names = NAMES if gauge == "*" else [gauge]
        lost.update((name, date, minute) for name in names for minute in (first, last))


def run(*options):
    """Returns the report, and the seconds that it took."""
    start = time.monotonic()
    command = [os.environ["PROGRAM"], "plot.csv", "showers.csv", *options]
    report = subprocess.run(command, check=True, capture_output=True, text=True).stdout
    return report, time.monotonic() - start


_, seconds_without = run()
report, seconds = run("--outages", "log.csv")
clicks = DAYS * MINUTES * len(NAMES)
summary = report.splitlines()[0]
expected = f"{clicks:,} clicks: {clicks - len(lost):,} in {DAYS:,} storms, {len(lost):,} stray"
assert summary == expected, (summary, expected)

# This leaves room for a busy machine. Trying each row on each click would take far longer.
assert seconds < 5 * seconds_without + 5, (seconds, seconds_without)
