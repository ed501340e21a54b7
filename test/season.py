#!/usr/bin/env python3
"""Simulates years of rain on a forest, and compares the built program's findings with the truth.

Leaves store water and drip it out. Now and then a gauge is dead, or its funnel is blocked.
usage: season.py [STORMS [GROUND_GAUGES]]
"""
import csv
import datetime
import math
import os
import random
import statistics
import subprocess
import sys

STORMS = int(sys.argv[1]) if len(sys.argv) > 1 else 300
GAUGES = int(sys.argv[2]) if len(sys.argv) > 2 else 30
TOP_TIP = 0.2
MINUTES = 24 * 60  # A blocked funnel is cleared this long after the storm starts.
FIRST_DAY = datetime.datetime(2020, 1, 1)
random.seed(1)


def make_rain():
    """Returns the millimeters in each minute. One storm in five is perfectly steady."""
    if random.random() < 0.2:
        return [random.uniform(1.5, 4) / 60] * random.randint(240, 400)
    rain = []
    for _ in range(random.randint(1, 3)):
        pace = random.uniform(8, 20) / 60
        rain += [pace * random.uniform(0.3, 1.7) for _ in range(random.randint(30, 60))]
        rain += [0] * random.randint(10, 90)
    return rain


def through_leaves(rain, gain):
    """A quarter falls freely. The leaves hold a millimeter of the rest, and drip what's over."""
    held, drain, flow = 0, 1 / random.uniform(10, 45), []
    for mm in rain + [0] * 240:
        held += 0.75 * mm
        drip = max(held - 1, 0) * drain
        held -= drip
        flow.append(gain * (0.25 * mm + drip))
    return flow


def through_clog(flow):
    """The funnel overflows at 12 mm, and leaks a little faster when it's fuller."""
    held, leak, leaked = 0, random.uniform(0.6, 1.0) / 60, []
    for mm in flow + [0] * (MINUTES - len(flow)):
        held = min(held + mm, 12)
        out = min(held, leak * (1 + math.sqrt(held / 12)) / 2 * random.uniform(0.9, 1.1))
        held -= out
        leaked.append(out)
    return leaked


def write_clicks(out, name, tip, start, flow):
    """Returns the time of each click, in seconds from the start."""
    level, clicks = 0, []
    for minute, mm in enumerate(flow):
        while level + mm >= (full := (len(clicks) + 1) * tip):
            clicks.append(round(60 * (minute + (full - level) / mm)))
            out.write(f"{name},{start + datetime.timedelta(seconds=clicks[-1])}\n")
        level += mm
    return clicks


def end_of_storm(clicks):
    """A last drip that comes after two hours of quiet is a stray."""
    clicks = sorted(clicks)
    return next((a for a, b in zip(clicks, clicks[1:]) if b - a > 2 * 3600), clicks[-1])


def run(table):
    command = [os.environ["PROGRAM"], "gauges.csv", "clicks.csv", "--csv", table]
    output = subprocess.run(command, check=True, capture_output=True, text=True).stdout
    return csv.DictReader(output.splitlines())


# The first gauge is under a drip point, and catches far more than the top one.
tips = [random.choice([0.2, 0.254, 0.1, 0.05]) for _ in range(GAUGES)]
gains = [2.5] + [random.uniform(0.7, 1.2) for _ in range(GAUGES - 1)]
with open("gauges.csv", "w") as out:
    out.write(f"gauge,position,mm_per_tip\ntop,above,{TOP_TIP}\n")
    out.writelines(f"g{number},below,{tip}\n" for number, tip in enumerate(tips))

true_status, true_storms, total_clicks = {}, [], 0
with open("clicks.csv", "w") as out:
    out.write("gauge,time\n")
    for storm in range(1, STORMS + 1):
        start, rain, working = FIRST_DAY + datetime.timedelta(days=2 * storm), make_rain(), []
        top_clicks = write_clicks(out, "top", TOP_TIP, start, rain)
        total_clicks += len(top_clicks)
        for number, tip in enumerate(tips):
            status = random.choices(["working", "clogged", "silent"], [90, 5, 5])[0]
            flow = [] if status == "silent" else through_leaves(rain, gains[number])
            if status == "clogged":
                flow = through_clog(flow)
            clicks = write_clicks(out, f"g{number}", tip, start, flow)
            total_clicks += len(clicks)
            true_status[str(storm), f"g{number}"] = status
            if status == "working":
                working.append((tip, clicks))
        end = end_of_storm(top_clicks + [at for _, clicks in working for at in clicks])
        catches = [tip * sum(at <= end for at in clicks) for tip, clicks in working]
        true_storms.append((len(top_clicks) * TOP_TIP, statistics.mean(catches)))

found_status = {(row["storm"], row["gauge"]): row["status"] for row in run("gauges")}
wrong = {key: (status, found_status.get(key)) for key, status in true_status.items()
         if found_status.get(key) != status}
assert not wrong, f"{len(wrong)} gauges were misjudged (truth, finding): {list(wrong.items())[:10]}"

found_storms = list(run("storms"))
assert len(found_storms) == STORMS, len(found_storms)
for row, (rain_mm, ground_mm) in zip(found_storms, true_storms):
    assert row["rain_mm"] == f"{rain_mm:.3f}", row
    assert abs(float(row["share_percent"]) - 100 * ground_mm / rain_mm) < 0.0501, row

assert sum(1 for _ in run("clicks")) == total_clicks
