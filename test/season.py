#!/usr/bin/env python3
"""Simulates years of rain on a forest, and compares the built program's findings with the truth.

Leaves store water and drip it out, and a bucket keeps what it holds until the next rain. Now and
then a gauge is dead, or its funnel is blocked. A wet spell is one of these:
- heavy: a single storm
- light: a storm of only a few buckets, which many gauges miss
- pair: two storms some hours apart, so that a blocked funnel ticks from one into the other
- top: such a pair, with the top funnel blocked
usage: season.py [SPELLS [GROUND_GAUGES [SEED]]]
"""
import collections
import csv
import datetime
import math
import os
import random
import statistics
import subprocess
import sys

SPELLS = int(sys.argv[1]) if len(sys.argv) > 1 else 500
GAUGES = int(sys.argv[2]) if len(sys.argv) > 2 else 30
SEED = int(sys.argv[3]) if len(sys.argv) > 3 else 1
TOP_TIP = 0.2
GAP, LEAD = 2 * 3600, 10 * 60
CLEARED_AFTER = 18 * 60  # A blocked funnel is cleared this many minutes after the last rain.
FIRST_DAY = datetime.datetime(2020, 1, 1)
HEADER = "gauge,time\n"


class Forest:
    """The ground's gauges, what each bucket holds, and a count of the cases that have come up."""

    def __init__(self):
        self.tips = [random.choice([0.2, 0.254, 0.1, 0.05]) for _ in range(GAUGES)]
        # The first gauge is under a drip point, and catches far more than the top one.
        self.gains = [2.5] + [random.uniform(0.7, 1.2) for _ in range(GAUGES - 1)]
        self.in_bucket = collections.defaultdict(float)
        self.seen = collections.Counter()


def heavy_rain():
    """Returns the millimeters in each minute. One storm in five is perfectly steady."""
    if random.random() < 0.2:
        return [random.uniform(1.5, 4) / 60] * random.randint(240, 400)
    rain = []
    for _ in range(random.randint(1, 3)):
        pace = random.uniform(8, 20) / 60
        rain += [pace * random.uniform(0.3, 1.7) for _ in range(random.randint(30, 60))]
        rain += [0] * random.randint(10, 90)
    return rain


def light_rain():
    minutes = random.randint(5, 90)
    return [random.uniform(0.21, 1.2) / minutes] * minutes


def make_storms(kind):
    """Returns the rain of each storm in a spell, up to the start of the next."""
    if kind in ("heavy", "light"):
        return [heavy_rain() if kind == "heavy" else light_rain()]
    while sum(first := heavy_rain()) < 20:  # This fills a blocked funnel, so that it ticks on.
        pass
    return [first + [0] * random.randint(8 * 60, 10 * 60), random.choice([heavy_rain, light_rain])()]


def through_leaves(rain, gain):
    """A quarter falls freely. The leaves hold a millimeter of the rest, and drip what's over."""
    held, drain, flow = 0, 1 / random.uniform(10, 45), []
    for mm in rain + [0] * 240:
        held += 0.75 * mm
        drip = max(held - 1, 0) * drain
        held -= drip
        flow.append(gain * (0.25 * mm + drip))
    return flow


def through_clog(flow, minutes):
    """The funnel overflows at 12 mm, and leaks a little faster when it's fuller."""
    held, leak, leaked = 0, random.uniform(0.6, 1.0) / 60, []
    for mm in flow + [0] * (minutes - len(flow)):
        held = min(held + mm, 12)
        out = min(held, leak * (1 + math.sqrt(held / 12)) / 2 * random.uniform(0.9, 1.1))
        held -= out
        leaked.append(out)
    return leaked


def write_clicks(out, in_bucket, name, tip, start, flow):
    """Returns the time of each click, in seconds from the start."""
    level, clicks = in_bucket[name], []
    for minute, mm in enumerate(flow):
        while mm and level + mm >= (full := (len(clicks) + 1) * tip):
            clicks.append(round(60 * (minute + (full - level) / mm)))
            out.write(f"{name},{start + datetime.timedelta(seconds=clicks[-1])}\n")
        level += mm
    in_bucket[name] = level - len(clicks) * tip
    return clicks


def true_spans(rain, drips):
    """Returns each storm's first and last second. Only the clicks in `rain` can start one."""
    spans = []
    for at in sorted(rain | drips):
        if spans and at - spans[-1][1] <= GAP:
            spans[-1][1] = at
        elif at in rain:
            spans.append([at, at])
    return spans


def simulate_spell(out, forest, kind, start):
    """Writes the spell's clicks, and returns the truth about each of its storms."""
    tips, seen = forest.tips, forest.seen
    storms = make_storms(kind)
    rain = [mm for storm in storms for mm in storm]
    minutes = len(rain) + CLEARED_AFTER
    flow = through_clog(rain, minutes) if kind == "top" else rain
    top = write_clicks(out, forest.in_bucket, "top", TOP_TIP, start, flow)

    # No ground funnel is blocked in a light spell, where it would let too little water through, or
    # along with the top one. Those are among the missed clogs in README.md's limits.
    odds = [90, 5, 5] if kind in ("heavy", "pair") else [95, 0, 5]
    faults = random.choices([None, "clogged", "silent"], odds, k=GAUGES)
    ground = []
    for number, fault in enumerate(faults):
        flow = []
        for storm in [] if fault == "silent" else storms:
            dripped = through_leaves(storm, forest.gains[number])
            flow += dripped if storm is storms[-1] else dripped[:len(storm)]
        if fault == "clogged":
            flow = through_clog(flow, minutes)
        ground.append(write_clicks(out, forest.in_bucket, f"g{number}", tips[number], start, flow))

    drips = {at for fault, clicks in zip(faults, ground) if fault is None for at in clicks}
    signs = {top[0]} | {at for at in drips if top[0] < at <= top[-1]} if kind == "top" else set(top)
    spans = true_spans(signs, drips)
    seen["clicks"] += len(top) + sum(map(len, ground))
    seen["ground clog between storms"] += len(spans) > 1 and "clogged" in faults
    seen["top clog between storms"] += len(spans) > 1 and kind == "top"

    truths = []
    for (first, last), (next_first, _) in zip(spans, spans[1:] + [[math.inf, math.inf]]):
        counts = [sum(first - LEAD <= at <= last for at in clicks) for clicks in ground]
        statuses = [fault or ("working" if count else "silent") for fault, count in zip(faults, counts)]
        seen["sound gauge that missed a storm"] += statuses.count("silent") - faults.count("silent")
        truths.append({
            "start": str(start + datetime.timedelta(seconds=first)),
            "rain_mm": TOP_TIP * sum(first - LEAD <= at < next_first - LEAD for at in top),
            "top_gauge": "clogged" if kind == "top" else "working",
            "statuses": statuses,
            "catches": [tip * count for tip, count, status in zip(tips, counts, statuses)
                        if status == "working"],
        })
    return truths


# The truth about each storm, and the rows of clicks.csv in order of time.
Season = collections.namedtuple("Season", ["storms", "rows"])


def time_of(row):
    return row.rstrip().split(",")[1]


def day(number, hours=0):
    return FIRST_DAY + datetime.timedelta(days=number, hours=hours)


def simulate_season():
    """Writes gauges.csv and clicks.csv, with a wet spell every three days."""
    forest, storms = Forest(), []
    with open("gauges.csv", "w") as out:
        out.write(f"gauge,position,mm_per_tip\ntop,above,{TOP_TIP}\n")
        out.writelines(f"g{number},below,{tip}\n" for number, tip in enumerate(forest.tips))
    with open("clicks.csv", "w") as out:
        out.write(HEADER)
        for spell in range(SPELLS):
            [kind] = random.choices(["heavy", "light", "pair", "top"], [60, 20, 12, 8])
            storms += simulate_spell(out, forest, kind, day(3 * spell))
    assert all(forest.seen.values()), f"the season lacks a case: {forest.seen}"

    with open("clicks.csv") as clicks:
        rows = sorted(clicks.readlines()[1:], key=time_of)
    assert len(rows) == forest.seen["clicks"]
    return Season(storms, rows)


def save_clicks(name, rows):
    with open(name, "w") as out:
        out.writelines([HEADER] + rows)
    return name


def save_log(name, outages):
    with open(name, "w") as out:
        out.write("gauge,from,to\n")
        out.writelines(f"{gauge},{start},{end}\n" for gauge, start, end in outages)
    return name


def run(table, arguments=("clicks.csv",)):
    """Yields the rows of one of the program's tables."""
    command = [os.environ["PROGRAM"], "gauges.csv", *arguments, "--csv", table]
    output = subprocess.run(command, check=True, capture_output=True, text=True).stdout
    return csv.DictReader(output.splitlines())


def check_each_storm_is_found_and_measured(season):
    found = list(run("storms"))
    starts = {row["start"] for row in found} ^ {truth["start"] for truth in season.storms}
    assert not starts, f"storms were missed or made up at {sorted(starts)[:10]}"
    assert len(found) == len(season.storms), len(found)

    for row, truth in zip(found, season.storms):
        assert row["rain_mm"] == f"{truth['rain_mm']:.3f}", (row, truth)
        assert row["top_gauge"] == truth["top_gauge"], (row, truth)
        if truth["top_gauge"] == "clogged" or not truth["catches"]:
            assert row["share_percent"] == "", (row, truth)
        else:
            share = 100 * statistics.mean(truth["catches"]) / truth["rain_mm"]
            assert abs(float(row["share_percent"]) - share) < 0.0501, (row, truth)


def check_each_gauge_is_judged_rightly(season):
    found = {(row["storm"], row["gauge"]): row["status"] for row in run("gauges")}
    true = {(str(storm), f"g{number}"): status for storm, truth in enumerate(season.storms, 1)
            for number, status in enumerate(truth["statuses"])}
    wrong = [(key, status, found.get(key)) for key, status in true.items() if found.get(key) != status]
    assert not wrong, f"{len(wrong)} gauges were misjudged (truth, finding): {wrong[:10]}"


def check_the_totals_add_up_the_measured_storms(season):
    measured = [truth for truth in season.storms if truth["top_gauge"] == "working" and truth["catches"]]
    rain_mm = sum(truth["rain_mm"] for truth in measured)
    ground_mm = sum(statistics.mean(truth["catches"]) for truth in measured)
    [totals] = run("totals")
    assert (totals["storms"], totals["rain_mm"]) == (str(len(measured)), f"{rain_mm:.3f}"), totals
    assert abs(float(totals["ground_mm"]) - ground_mm) <= 0.0005 + len(measured) / 1e6, (totals, ground_mm)
    assert abs(float(totals["share_percent"]) - 100 * ground_mm / rain_mm) < 0.0501, totals


def check_no_click_is_lost(season):
    assert sum(1 for _ in run("clicks")) == len(season.rows)


def check_overlapping_downloads_change_nothing(season):
    """The loggers are never wiped, so each of three downloads has all the clicks so far."""
    downloads = [save_clicks(f"download{number}.csv", season.rows[:len(season.rows) * number // 3])
                 for number in (1, 2, 3)]
    for table in ("storms", "gauges", "totals"):
        assert list(run(table, downloads)) == list(run(table)), f"overlap changed the {table}"


def first_sixty_spells(season):
    """Returns the rows that outages are tried on."""
    end = str(day(179.5))
    return [row for row in season.rows if time_of(row) < end]


def check_logged_test_pours_change_nothing(season):
    """Every twelve days, in dry weather, someone pours a test through each gauge and logs the visit."""
    visits = [day(number, hours=67) for number in range(0, 180, 12)]
    names = ["top"] + [f"g{number}" for number in range(GAUGES)]
    minute = datetime.timedelta(minutes=1)
    pours = save_clicks("pours.csv", [f"{name},{visit + n * minute}\n"
                                      for visit in visits for name in names for n in range(11)])
    log = save_log("visits.csv", [("*", visit, visit + 10 * minute) for visit in visits])
    sound = save_clicks("sound.csv", first_sixty_spells(season))

    unlogged = list(run("storms", [sound, pours]))
    assert len(unlogged) == len(list(run("storms", [sound]))) + len(visits), "pours look like storms"
    for table in ("storms", "gauges", "totals"):
        logged = list(run(table, [sound, pours, "--outages", log]))
        assert logged == list(run(table, [sound])), f"pours changed the {table}"


def check_a_dead_top_logger_spoils_only_its_own_storms(season):
    """The top logger dies between two spells, and is mended three weeks later."""
    died, mended = str(day(30, hours=-5)), str(day(51, hours=-5))
    rows = first_sixty_spells(season)
    kept = [row for row in rows if not (row.startswith("top,") and died <= time_of(row) <= mended)]
    dead = [save_clicks("dead.csv", kept), "--outages", save_log("repair.csv", [("top", died, mended)])]
    drips = [row for row in run("clicks", dead) if died <= row["time"] <= mended]
    assert drips and all(row["storm"] for row in drips), "drips were taken for strays"

    storms = list(run("storms", dead))
    assert {(row["top_gauge"], row["rain_mm"], row["share_percent"])
            for row in storms if died <= row["start"] <= mended} == {("out of service", "", "")}

    def other_storms(table):
        return [{**row, "storm": ""} for row in table if not died <= row["start"] <= mended]

    sound = run("storms", [save_clicks("sound.csv", rows)])
    assert other_storms(storms) == other_storms(sound), "the outage changed other storms"


def main():
    random.seed(SEED)
    season = simulate_season()
    check_each_storm_is_found_and_measured(season)
    check_each_gauge_is_judged_rightly(season)
    check_the_totals_add_up_the_measured_storms(season)
    check_no_click_is_lost(season)
    check_overlapping_downloads_change_nothing(season)
    check_logged_test_pours_change_nothing(season)
    check_a_dead_top_logger_spoils_only_its_own_storms(season)


main()
