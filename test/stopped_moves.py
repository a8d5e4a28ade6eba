#!/usr/bin/env python3
"""Checks a plan whose closure stops many changes of room. This should take well under a second."""
import datetime

import harness

DATES = [datetime.date(2027, 1, 7) + datetime.timedelta(weeks=n) for n in range(40_000)]

plan = harness.weekly_club(*(f"  move {date} to {date} in Hall" for date in DATES))
plan += ["break closed: the closure", "  dates 2027-01-08 to 9999-12-31"]

result = harness.check(plan, exit_code=1, timeout=15)
assert result.stdout.endswith("except during the closure, with 1 meeting moved.\n")
assert result.stderr.splitlines() == [
    f"plan:{line}: club has no meeting to move on {date}: that's during the closure"
    for line, date in enumerate(DATES[1:], start=9)
]
