#!/usr/bin/env python3
"""Checks that a build's work grows with what it writes, however the plan shares things out.

Each kind of plan is built with few audiences and with eight times as many. If a reader's files
cost more as the rest of the plan grows, a byte takes up to eight times as long in the second.
"""
import os
import shutil

import harness

FEW, MANY = 250, 2_000
WEEKLY = ["  meets every Monday", "  at 09:00 to 10:00", "  starts 2027-01-01"]


def own_series(names):
    return [line for name in names for line in [f"series {name}: S", f"  for {name}", *WEEKLY]]


def own_events(names):
    return [
        line
        for name in names
        for day in range(1, 21)
        for line in [f"event {name}-{day}: E", f"  for {name}", f"  dates 2027-03-{day:02}"]
    ]


def series_for_all(names):
    return ["series assembly: Assembly", "  for " + ", ".join(names), *WEEKLY]


def break_for_all(names):
    return ["break summer: Summer", "  dates 2027-07-01 to 2027-08-31", "  shown to " + ", ".join(names)]


def people_in_all(names):
    heads = [line for n in range(3) for line in [f"person p{n}: P", "  in " + ", ".join(names)]]
    return own_series(names) + heads


def seconds_per_byte(kind, audiences):
    names = [f"a{n}" for n in range(audiences)]
    plan = ["calendar c: C", *(f"audience {name}: A" for name in names), *kind(names)]

    # The few are built eight times, so that both measurements are long enough to be steady.
    runs = MANY // audiences
    seconds = sum(harness.seconds_to_build_a_year(plan) for _ in range(runs))

    size = sum(file.stat().st_size for folder in os.scandir("site") for file in os.scandir(folder))
    shutil.rmtree("site")
    return seconds / (runs * size)


kinds = [own_series, own_events, series_for_all, break_for_all, people_in_all]
growth = {kind.__name__: seconds_per_byte(kind, MANY) / seconds_per_byte(kind, FEW) for kind in kinds}
summary = ", ".join(f"{name} {times:.1f}" for name, times in growth.items())
print(summary)
assert max(growth.values()) < 3, f"a byte took this many times as long: {summary}"
