#!/usr/bin/env python3
"""Builds five years of a large organization's feeds, and checks that one person's is exact."""
import datetime
import os

import harness

AUDIENCES, PEOPLE, SERIES = 50, 100, 250
WEEKDAYS = ["Monday", "Tuesday", "Wednesday", "Thursday", "Friday"]
FIRST, LAST = datetime.date(2027, 1, 1), datetime.date(2031, 12, 31)
SWITCH = datetime.date(2029, 1, 1)  # A Monday, from which every series meets a day later.


def audiences_of(series):
    return {series % AUDIENCES, (series + 1) % AUDIENCES}


plan = ["calendar large.example: Large"]
plan += [f"audience a{n}: Audience {n}" for n in range(AUDIENCES)]
for n in range(PEOPLE):
    plan += [f"person p{n}: Person {n}", f"  in a{n % AUDIENCES}, a{(n + 1) % AUDIENCES}"]
for n in range(SERIES):
    plan += [
        f"series s{n}: Series {n}",
        "  for " + ", ".join(f"a{each}" for each in sorted(audiences_of(n))),
        f"  meets every {WEEKDAYS[n % 4]}",
        "  at 19:00 to 20:00",
        f"  starts {FIRST}",
        f"  from {SWITCH} meets every {WEEKDAYS[n % 4 + 1]}",
    ]

clock = [f"starts {FIRST} at -05:00"]
for year in range(FIRST.year, LAST.year + 1):
    clock += [f"change {year}-03-10 02:00 to -04:00", f"change {year}-11-03 02:00 to -05:00"]
clock += [f"ends {LAST}"]

harness.build(plan, FIRST, LAST, clock, timeout=120)
assert len(os.listdir("site/audiences")) == 2 * AUDIENCES
assert len(os.listdir("site/people")) == 2 * PEOPLE

expected = []
for n in range(SERIES):
    if not audiences_of(n) & {0, 1}:
        continue
    for days in range((LAST - FIRST).days + 1):
        origin = FIRST + datetime.timedelta(days)
        date = origin + datetime.timedelta(1 if origin >= SWITCH else 0)
        if origin.weekday() == n % 4 and date <= LAST:
            behind = 4 if (3, 10) <= (date.month, date.day) < (11, 3) else 5
            start = datetime.datetime.combine(date, datetime.time(19)) + datetime.timedelta(hours=behind)
            expected.append((f"DTSTART:{start:%Y%m%dT%H%M%SZ}", f"UID:s{n}_{origin}@large.example"))

starts = harness.feed_lines("people/p0.ics", "DTSTART:")
identifiers = harness.feed_lines("people/p0.ics", "UID:")
assert list(zip(starts, identifiers)) == sorted(expected)
