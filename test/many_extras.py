#!/usr/bin/env python3
"""Builds a series with 40,000 extra meetings, half of which a closure stops. This should take about
a second."""
import datetime
import os
import subprocess

DATES = [datetime.date(2027, 1, 8) + datetime.timedelta(days=n) for n in range(40_000)]
HELD, STOPPED = DATES[:20_000], DATES[20_000:]

plan = [
    "calendar large.example: Large",
    "audience all: All",
    "break closed: the closure",
    f"  dates {STOPPED[0]} to 9999-12-31",
    "series club: Club",
    "  for all",
    "  meets every Thursday",
    "  at 19:00 to 20:00",
    "  starts 2027-01-07",
    "  ends 2027-01-07",
]
plan += [f"  also {date} at 10:00 to 11:00" for date in DATES]
plan += [f"  move {date} to {date} in Hall" for date in DATES]
clock = ["starts 2027-01-01 at +00:00", f"ends {DATES[-1]}"]

for name, lines in [("plan", plan), ("clock", clock)]:
    with open(name, "w") as file:
        file.write("\n".join(lines))

arguments = f"build plan --clock clock --from {DATES[0]} --to {DATES[-1]} --out site".split()
command = [os.environ["PROGRAM"], *arguments]
result = subprocess.run(command, capture_output=True, text=True, timeout=60)
assert result.returncode == 1
assert result.stderr.splitlines() == [
    f"plan:{line}: club has no {what} on {date}: that's during the closure"
    for what, first_line in [("extra meeting", 11), ("meeting to move", 11 + len(DATES))]
    for line, date in enumerate(STOPPED, start=first_line + len(HELD))
]

with open("site/audiences/all.ics") as file:
    lines = file.read().splitlines()
assert [line for line in lines if line.startswith(("UID:", "DTSTART:"))] == [
    line
    for date in HELD
    for line in [f"UID:club_{date}_extra@large.example", f"DTSTART:{date:%Y%m%d}T100000Z"]
]
