#!/usr/bin/env python3
"""Builds a year of a plan with many events and long breaks. This should take a second or two."""
import datetime

import harness

EVENTS, BREAKS = 40_000, 200
FIRST, LAST = datetime.date(2027, 1, 1), datetime.date(2027, 12, 31)

plan = ["calendar large.example: Large", "audience all: All"]
for n in range(EVENTS):
    plan += [f"event e{n}: Event {n}", "  for all", f"  dates {FIRST + datetime.timedelta(n % 365)}"]
    plan += ["  at 19:00 to 20:00" if n % 2 else "  place Hall"]
for n in range(BREAKS):
    plan += [f"break b{n}: Break {n}", "  dates 0001-01-01 to 9999-12-30", "  only e0", "  shown to all"]
plan += ["break closed: the closure", f"  dates {FIRST} to 9999-12-31"]
plan += ["  except " + ", ".join(f"e{n}" for n in range(1, EVENTS))]
clock = [f"starts {FIRST} at +00:00", f"ends {LAST}"]

result = harness.build(plan, FIRST, LAST, clock, exit_code=1, timeout=30)
titles = [f"Break {n}" for n in range(BREAKS)] + ["the closure"]
assert result.stderr.splitlines() == [f"plan:5: e0 falls in {title}" for title in titles]

identifiers = harness.feed_lines("audiences/all.ics", "UID:")
names = [f"e{n}_event" for n in range(EVENTS)] + [f"b{n}_break" for n in range(BREAKS)]
assert sorted(identifiers) == sorted(f"UID:{name}@large.example" for name in names)

page = harness.read("audiences/all.html")
assert page.count("Event ") == EVENTS
assert page.count("<p>Break ") == 365 * BREAKS
