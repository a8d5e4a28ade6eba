#!/usr/bin/env python3
"""Builds a year for 10,000 people, each in 5 of 2,500 classes, and again with just 50 classes.

Nearly as much is written for both, so they should take about as long.
"""
import os
import resource
import shutil
import subprocess

PEOPLE = 10_000


def build(classes):
    """Returns the seconds that it spent computing, which the disk and other scripts hardly sway."""
    plan = ["calendar x.example: X"]
    for c in range(classes):
        plan += [f"audience c{c}: Class {c}", f"series c{c}: Class {c}", f"  for c{c}"]
        plan += ["  meets every Monday", "  at 09:00 to 10:00", "  starts 2027-01-01"]
    for p in range(PEOPLE):
        plan += [f"person p{p}: P", "  in " + ", ".join(f"c{(5 * p + k) % classes}" for k in range(5))]

    with open("plan", "w") as file:
        file.write("\n".join(plan))

    clock = os.path.join(os.path.dirname(__file__), "..", "example", "london.clock")
    options = ["--clock", clock, "--from", "2027-01-01", "--to", "2027-12-31", "--out", "site"]
    before = resource.getrusage(resource.RUSAGE_CHILDREN).ru_utime
    subprocess.run([os.environ["PROGRAM"], "build", "plan", *options], check=True)
    seconds = resource.getrusage(resource.RUSAGE_CHILDREN).ru_utime - before

    assert len(os.listdir("site/people")) == 2 * PEOPLE
    with open(f"site/people/p{PEOPLE - 1}.ics") as file:
        names = [line[4:].split("_")[0] for line in file if line.startswith("UID:")]
    assert names == [f"c{c}" for c in range(classes - 5, classes)] * 52

    shutil.rmtree("site")
    return seconds


few, many = build(50), build(2_500)
assert many < 3 * few, f"2,500 classes took {many:.1f} s, and 50 took {few:.1f} s"
