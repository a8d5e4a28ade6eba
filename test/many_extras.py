#!/usr/bin/env python3
"""Builds a series with 40,000 extra meetings, half of which a closure stops. This should take about
a second."""
import datetime

import harness

DATES = [datetime.date(2027, 1, 8) + datetime.timedelta(days=n) for n in range(40_000)]
HELD, STOPPED = DATES[:20_000], DATES[20_000:]

plan = harness.weekly_club("  ends 2027-01-07")
plan += [f"  also {date} at 10:00 to 11:00" for date in DATES]
plan += [f"  move {date} to {date} in Hall" for date in DATES]
plan += ["break closed: the closure", f"  dates {STOPPED[0]} to 9999-12-31"]
clock = ["starts 2027-01-01 at +00:00", f"ends {DATES[-1]}"]

result = harness.build(plan, DATES[0], DATES[-1], clock, exit_code=1, timeout=60)
assert result.stderr.splitlines() == [
    f"plan:{line}: club has no {what} on {date}: that's during the closure"
    for what, first_line in [("extra meeting", 9), ("meeting to move", 9 + len(DATES))]
    for line, date in enumerate(STOPPED, start=first_line + len(HELD))
]

assert harness.feed_lines("audiences/all.ics", "UID:", "DTSTART:") == [
    line
    for date in HELD
    for line in [f"UID:club_{date}_extra@large.example", f"DTSTART:{date:%Y%m%d}T100000Z"]
]
