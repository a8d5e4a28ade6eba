# Notes

## Open questions
SPEC.md is a brief. These are the choices that its owner is likeliest to want changed.

- **Should identifiers survive rewriting a pattern in place?** Nothing is saved between runs, so
  they can't always. They survive a `from DATE meets …` line that's added after the others. If a
  `meets` line is rewritten or removed, or one is put before another, a meeting from there on may
  get another identifier. For example, a weekly series changes day in September. If it's then made
  fortnightly for the summer, half of its meetings from September on get new identifiers. Covering
  that too would take a saved record of earlier runs.
- **Should identifiers survive any edit to `starts`?** They don't. Shifting an "every other" or
  "every N" pattern to other weeks or months is in effect rewriting it, so a meeting after a
  `from DATE meets …` line can get another identifier though its date stays (README.md has an
  example). Such a meeting inherits the identifier that it had before that line was added, and that
  depends on the weeks. Mending this would take a saved record too, or else a new scheme that changes
  identifiers which subscribers already have.
- **Does "every other week" start again each term?** It doesn't. It counts calendar weeks, through
  breaks and holidays, so that editing a term or a break never shifts other meetings. To start it
  again, write `from DATE meets …`.
- **Does an exception that matches nothing stop the feeds from being written?** It doesn't. It's
  reported, the feeds are written, and the exit code is 1.
- **Is a cancelled meeting left out?** It stays, marked as cancelled, so that people who saw it
  learn that it's off. A meeting that falls in a break is left out.
- **Which details does a meeting have if it's moved across the date of a change?** Those of its
  original date. A move changes only what it names.
- **Should a cancellation or a move follow its meeting to a new pattern?** It doesn't. If Thursday's
  meeting is cancelled and a `from` line then makes it Wednesday's, it's published as on again, and
  the `cancel` line is reported. The alternative is to match such a line by the meeting's identifier.
- **Should an end that the clock skips be reported?** It isn't. 00:30 to 01:30 on the night that
  London's clocks go forward is published as 00:30 to 02:30, which is still an hour. A report would
  make `build` exit with 1 until that meeting was moved.

## Rules that must always hold
1. A meeting keeps its identifier when it's moved, cancelled or changed, or when others are, and no
   two meetings share one.
2. A moved meeting appears once, at its new time, unless a break stops it (rule 6). It never appears
   at its old one.
3. A meeting at 19:00 is at 19:00 on the local clock, on both sides of a clock change.
4. If I cancel or move a meeting that doesn't exist, I'm told.
5. My feed has every meeting of my audiences, once each, and nobody else's.
6. Nothing meets out of term unless I moved it there. Nothing meets in a break unless I moved it
   there from another date, or said to hold it anyway. If a break stops a meeting that I'd changed,
   I'm told.
7. A change from a given date leaves the meetings before that date alone.
8. A date on which a sentence says that meetings start is one on which a meeting really takes place,
   at those hours.
9. A sheet never shows an unpublished day without saying which days it covers.

## Other rules that a user would notice
- Weeks begin on Monday. "Every other" and "every N" count from the first date that fits, on or
  after `starts` or `from`, even if that's in a break or out of term. N is at most 99.
- A month that has no 31st or no fifth Friday has no meeting.
- Weeks of the month need a comma or "and" between them. "Second last Friday" is refused, since no
  pattern counts back past the last.
- Cancelling a meeting in a break is reported, since there's nothing to cancel, and so is moving one
  from a date that's out of term.
- A move that keeps its date gives way to a break even if the hours or the place that it names are
  the usual ones. The sentence doesn't count it as moved. One that's held anyway counts as moved.
- A meeting is always named by the date that the pattern now gives it, even once it's moved. Two
  exceptions for one meeting are refused, as are two changes to one detail from the same date.
- A place or a title is the rest of its line. But a place with "at" and a time in it is refused in
  a `from` line, or in a move that gives no hours before it, since those were likely meant as hours.
- Exceptions and changes are matched against the series' whole life, whatever dates are published.
  A series that never meets is reported too. A break that hits no meeting isn't.
- A meeting belongs to the local date on which it starts, for breaks, terms and the published dates.
- A time that the clock shows twice means the first. A start that the clock skips is late by the
  size of the jump, keeps its length, and is reported by `build`. If the jump takes it past midnight,
  it's still listed under its date, and the grid puts the real weekday before its hours. An end that
  the clock skips is late in the same way, and isn't reported.
- A meeting whose hours, as written, end on the day after the clock table does is refused. The
  table's years are from 0001 to 9998.
- A series' sentence is in each of its events, and below each month in which it's listed. It counts
  cancellations and moves without giving their dates. Its end dates are only limits.
- A sentence has a spell for each pattern and its hours. A spell starts at its first meeting that
  isn't cancelled, moved to another time or in a break, and is left out if it has none. If no spell
  is left, the sentence begins "Has no regular meetings", and still has its counts.
- A partly published sheet says which days it shows even if it has no meetings. For a single day
  that's "Shows 15 January only." A month that's wholly published has no such line.
- Feeds are for subscribing to. Their times are in UTC, DTSTAMP is the time of the run, and there's
  no SEQUENCE.
- Nothing is ever deleted from the output folder. A feed or a grid for someone who is no longer in
  the plan is reported.
- Only the first mistake in an input file is given.
