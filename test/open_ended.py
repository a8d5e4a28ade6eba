#!/usr/bin/env python3
"""Checks a large plan that's closed until further notice. This should take well under a second."""
import harness

SERIES = 250

plan = ["calendar large.example: Large", "audience all: All"]
for day in range(1, 21):
    plan += [f"break b{day}: Day {day}", f"  dates 2026-12-{day:02}"]
plan += ["break closed: the closure", "  dates 2027-06-01 to 9999-12-31"]
for n in range(SERIES):
    plan += [
        f"series s{n}: Series {n}",
        "  for all",
        "  meets every Monday",
        "  at 19:00 to 20:00",
        "  starts 2027-01-01",
        "  from 2027-09-01 at 18:00 to 19:00",
        "  from 2027-09-01 place Hall",
    ]

result = harness.check(plan, exit_code=1, timeout=15)
assert result.stdout.count("except during the closure.") == SERIES
assert result.stderr.count("applies to no meeting") == 2 * SERIES
