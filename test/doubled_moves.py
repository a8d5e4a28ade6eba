#!/usr/bin/env python3
"""Checks a plan with 40,000 moves, half of them to one date. This should take under a second."""
import datetime

import harness

DATES = [datetime.date(2027, 1, 7) + datetime.timedelta(weeks=n) for n in range(40_000)]
PILED, SPREAD = DATES[:20_000], DATES[20_000:]

plan = harness.weekly_club()
plan += [f"  move {date} to 2027-01-01" for date in PILED]
plan += [f"  move {date} to {other}" for date, other in zip(SPREAD, reversed(SPREAD))]

result = harness.check(plan, exit_code=1, timeout=15)
assert result.stdout.endswith("with 40,000 meetings moved.\n")
assert result.stderr.splitlines() == [
    f"plan:{line}: club is listed more than once at 19:00 on 2027-01-01"
    for line in range(8, 8 + len(PILED))
]
