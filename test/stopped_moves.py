#!/usr/bin/env python3
"""Checks a plan whose closure stops many changes of room. This should take well under a second."""
import datetime
import os
import subprocess

DATES = [datetime.date(2027, 1, 7) + datetime.timedelta(weeks=n) for n in range(40_000)]

plan = [
    "calendar large.example: Large",
    "audience all: All",
    "break closed: the closure",
    "  dates 2027-01-08 to 9999-12-31",
    "series club: Club",
    "  for all",
    "  meets every Thursday",
    "  at 19:00 to 20:00",
    "  starts 2027-01-07",
]
plan += [f"  move {date} to {date} in Hall" for date in DATES]

with open("plan", "w") as file:
    file.write("\n".join(plan))

command = [os.environ["PROGRAM"], "check", "plan"]
result = subprocess.run(command, capture_output=True, text=True, timeout=15)
assert result.returncode == 1
assert result.stdout.endswith("except during the closure, with 1 meeting moved.\n")
assert result.stderr.splitlines() == [
    f"plan:{line}: club has no meeting to move on {date}: that's during the closure"
    for line, date in enumerate(DATES[1:], start=11)
]
