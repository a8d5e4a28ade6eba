#!/usr/bin/env python3
"""Builds a year for 10,000 people, each in 5 of 2,500 classes, and again with just 50 classes.

Nearly as much is written for both, so they should take about as long.
"""
import os
import shutil

import harness

PEOPLE = 10_000


def seconds_to_build(classes):
    plan = ["calendar x.example: X"]
    for c in range(classes):
        plan += [f"audience c{c}: Class {c}", f"series c{c}: Class {c}", f"  for c{c}"]
        plan += ["  meets every Monday", "  at 09:00 to 10:00", "  starts 2027-01-01"]
    for p in range(PEOPLE):
        plan += [f"person p{p}: P", "  in " + ", ".join(f"c{(5 * p + k) % classes}" for k in range(5))]

    seconds = harness.seconds_to_build_a_year(plan)
    assert len(os.listdir("site/people")) == 2 * PEOPLE
    names = [line[4:].split("_")[0] for line in harness.feed_lines(f"people/p{PEOPLE - 1}.ics", "UID:")]
    assert names == [f"c{c}" for c in range(classes - 5, classes)] * 52

    shutil.rmtree("site")
    return seconds


few, many = seconds_to_build(50), seconds_to_build(2_500)
assert many < 3 * few, f"2,500 classes took {many:.1f} s, and 50 took {few:.1f} s"
