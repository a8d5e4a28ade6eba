# Notes

## Open questions
None.

## Rules that must always hold
1. A meeting keeps its identifier when it's moved, cancelled or changed, or when others are, and no
   two meetings share one.
2. A moved meeting appears once, at its new time, unless a break stops it (rule 6). It never appears
   at its old one.
3. A meeting at 19:00 is at 19:00 on the local clock, on both sides of a clock change.
4. If I cancel or move a meeting that doesn't exist, I'm told.
5. My feed has every meeting of my audiences, once each, and nobody else's.
6. No series meets out of term unless I moved it there, or it's an extra meeting. None meets in a
   break unless I moved it there from another date, or said to hold it anyway. If a break stops a
   meeting that I'd changed, I'm told. An event stays on its dates. If it's in a break that applies
   to it, and isn't cancelled, I'm told.
7. A change from a given date leaves the meetings before that date alone.
8. A date on which a sentence says that meetings start is one on which a meeting really takes place,
   at those hours. A sentence gives hours as they're written, even if the clocks skip them.
9. A sheet never shows an unpublished day without saying which days it covers.
10. An all-day entry is on exactly its own dates, whatever the clocks do and whichever dates I
    publish.
11. An event, break or term keeps its identifiers unless I rename it or the calendar, and shares them
    with nothing else.
12. My feed has each event, break and term entry that's for my audiences once, and nobody else's. My
    grid agrees with it.
13. An extra meeting is in its audiences' feeds and grids once, unless a break stops it, and then I'm
    told.
14. An extra meeting never shifts the dates or hours of the regular ones.
15. A `move`, `also` or `from` line with no hours is refused if its place or title has "at" or "from"
    before a time.
16. If a series has two meetings with the same date and start, I'm told.

## Other rules that a user would notice
- Nothing is saved between runs, so identifiers don't survive every rewriting of a pattern. They
  survive a `from DATE meets …` line that's added after the others. If a `meets` line is rewritten
  or removed, or one is put before another, a meeting from there on may get another identifier.
- An edit to `starts` that shifts an "every other" or "every N" pattern to other weeks or months is
  such a rewriting. A meeting after a `from DATE meets …` line can then get another identifier,
  though its date stays.
- Weeks begin on Monday. "Every other" and "every N" count from the first date that fits, on or
  after `starts` or `from`, even if that's in a break or out of term. N is at most 99.
- "Every other week" doesn't start again each term. It counts calendar weeks, through breaks and
  holidays, so editing a term or a break never shifts other meetings. To start it again, write
  `from DATE meets …`.
- A month that has no 31st or no fifth Friday has no meeting, but still counts toward "every other"
  and "every N". For days 29 to 31 the sentence then says "on the 31st of every other month (if it
  has one)". A monthly one says "every month that has one".
- Weeks of the month need a comma or "and" between them. "Second last Friday" is refused, since no
  pattern counts back past the last.
- A cancelled meeting stays in the feeds and the grids, marked as cancelled, so that people who saw
  it learn that it's off. A meeting that falls in a break is left out.
- A move changes only what it names. A meeting that's moved across the date of a change has the
  details of its planned date.
- A `cancel` or `move` line doesn't follow its meeting to a new pattern. If Thursday's meeting is
  cancelled and a `from` line then makes it Wednesday's, it's published as on. The line is reported,
  and I decide.
- An exception that matches nothing is reported, the feeds are still written, and the exit code is 1.
- Cancelling a meeting in a break is reported, since there's nothing to cancel, and so is moving one
  from a date that's out of term and has no extra meeting.
- A move that keeps its date gives way to a break even if the hours or the place that it names are
  the usual ones. The sentence doesn't count it as moved. One that's held anyway counts as moved.
- A meeting is always named by the date that the pattern now gives it, or by that of its `also` line,
  even once it's moved. Two exceptions for one meeting are refused, as are two changes to one detail
  from the same date.
- A place or a title is the rest of its line, so an event with `place Gate at 08:30` and no `at` line
  lasts all day.
- In rule 15, "at" or "from" is a word unless a letter of any alphabet comes just before it. So
  `Hall (from 6pm)` is refused, and `Flat 2.14` isn't. The spaces of zero width, U+200B and U+FEFF,
  count as spaces. A time's digits are 0 to 9.
- Exceptions and changes are matched against the series' whole life, whatever dates are published.
  A series that never meets is reported too. A break that hits no meeting isn't.
- An extra meeting that no break stops keeps its series from being reported as never meeting. It's
  also a match for the changes that are in force on its date, even if it names its own hours or
  place, as a moved meeting is. But it's never a match for `from DATE meets …`.
- An extra meeting may be on a date that the pattern gives out of term or after `ends`, or on one to
  which another meeting was moved. `cancel` and `move` then mean the extra one.
- If an edit to a pattern, a term, `starts` or `ends` puts a regular meeting on an extra one's date,
  the `also` line is refused. The regular meeting doesn't take over the extra one's identifier.
- A move is reported for listing a meeting twice even if the two are for different audiences. Two
  series, or a series and an event, may share a date and a start.
- If a break stops an extra meeting that has a `cancel` or `move` line, both lines are reported.
- A meeting belongs to the local date on which it starts, for breaks, terms and the published dates.
- A time that the clock shows twice means the first. A start that the clock skips is late by the
  size of the jump, keeps its length, and is reported by `build`. If the jump takes it past midnight,
  it's still listed under its date, and the grid puts the real weekday before its hours. An end that
  the clock skips is late in the same way, and isn't reported: 00:30 to 01:30 on the night that
  London's clocks go forward is published as 00:30 to 02:30, which is still an hour.
- A meeting whose hours, as written, end on the day after the clock table does is refused. The
  table's years are from 0001 to 9998.
- A series' sentence describes each of its meetings in a feed, and is below each month in which it's
  listed. It counts cancellations and moves without giving their dates. Its end dates are only limits.
- A sentence has a spell for each pattern and its hours. A spell starts at its first meeting that
  isn't cancelled, moved to another time or in a break, and is left out if it has none. If no spell
  is left, the sentence begins "Has no regular meetings", and still has its counts.
- A partly published sheet says which days it shows even if it has no meetings. For a single day
  that's "Shows 15 January only." A month that's wholly published has no such line.
- An event with hours belongs to the date on which it starts, so one that runs past midnight into a
  break isn't reported. A skipped start, or an end after the clock table's, is blamed on its heading.
- An event may have the name of a break or a term. If it has a series' name, the event's heading is
  refused, whichever comes first. Nothing may follow `cancelled` on its line.
- A break whose `only` names just events stops no meeting. Who a break is shown to has no bearing on
  which series and events it applies to.
- An all-day entry that reaches 9999-12-31 is refused at its `dates` line, even if it's cancelled or
  isn't published. A break or a term that isn't shown may reach that date.
- The plan's order is that of the headings, whatever their kinds. A feed has all of its all-day
  entries first, in that order, and then the rest by their start, and by identifier if that's a tie.
- A grid gives no place for a cancelled meeting or event, even one that lasts all day.
- Feeds are for subscribing to. Their times are in UTC, DTSTAMP is the time of the run, and there's
  no SEQUENCE.
- Nothing is ever deleted from the output folder. A feed or a grid for someone who is no longer in
  the plan is reported.
- Only the first mistake in an input file is given.
