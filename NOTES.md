# Notes

## Open questions
None.

## Rules that must always hold
1. No two occurrences share an identifier. A meeting keeps its own when it's moved, cancelled or
   changed, or when others are. An entry keeps its own unless I rename its heading or the calendar.
2. A moved meeting appears once, at its new time, unless a break stops it (rule 6). It never appears
   at its old one.
3. A meeting at 19:00 is at 19:00 on the local clock, on both sides of a clock change. An all-day
   entry is on exactly its own dates, whatever the clocks do and whichever dates I publish.
4. I'm told if I cancel or move a meeting that doesn't exist, and if a series has two meetings with
   the same date and start.
5. My feed has every meeting and entry of my audiences, once each, and nobody else's. That includes
   each extra meeting that no break stops. My grid agrees with my feed.
6. No series meets out of term unless I moved it there, or it's an extra meeting. None meets in a
   break unless I moved it there from another date, or said to hold it anyway. If a break stops an
   extra meeting, or one that I'd changed, I'm told. An event stays on its dates. If it's in a break
   that applies to it, and isn't cancelled, I'm told.
7. A change from a given date leaves the meetings before that date alone.
8. A date on which a sentence says that meetings start is one on which a meeting really takes place,
   at those hours. A sentence gives hours as they're written, even if the clocks skip them.
9. A sheet never shows an unpublished day without saying which days it covers.
10. An extra meeting never shifts the dates or hours of the regular ones.
11. A `move`, `also` or `from` line with no hours is refused if its place or title has "at" or "from"
    before a time.

## Other rules that a user would notice
### Patterns
- Weeks begin on Monday. "Every other" and "every N" count from the first date that fits, on or
  after `starts` or `from`, even if that's in a break or out of term. N is at most 99.
- "Every other week" doesn't start again each term. It counts calendar weeks, through breaks and
  holidays, so editing a term or a break never shifts other meetings. To start it again, write
  `from DATE meets …`.
- A month that has no 31st or no fifth Friday has no meeting, but still counts toward "every other"
  and "every N". For days 29 to 31 the sentence then says "on the 31st of every other month (if it
  has one)". A monthly one says "every month that has one".
- Weeks of the month need a comma or "and" between them. "Second last Friday" is refused, since no
  pattern counts back past the last.

### Cancellations, moves and extra meetings
- A line names a meeting by its planned date, even once it's moved. So a `cancel` or `move` line
  doesn't follow its meeting to a new pattern. If Thursday's meeting is cancelled and a `from` line
  then makes it Wednesday's, it's published as on. The line is reported, and I decide.
- A move that keeps its date gives way to a break even if the hours or the place that it names are
  the usual ones. The sentence doesn't count it as moved. One that's held anyway counts as moved.
- An extra meeting may be on a date that the pattern gives out of term or after `ends`, or on one to
  which another meeting was moved. `cancel` and `move` then mean the extra one.

### Refusals
- Two `cancel` or `move` lines for one meeting are refused, as are two changes to one detail from the
  same date. Nothing may follow `cancelled` on its line.
- In rule 11, "at" or "from" is a word unless a letter of any alphabet comes just before it. So
  `Hall (from 6pm)` is refused, and `Flat 2.14` isn't. The spaces of zero width, U+200B and U+FEFF,
  count as spaces. A time's digits are 0 to 9.
- An event may have the name of a break or a term. If it has a series' name, the event's heading is
  refused, whichever comes first.
- An all-day entry that reaches 9999-12-31 is refused at its `dates` line, even if it's cancelled or
  isn't published. A break or a term that isn't shown may reach that date.

### Reports
- Cancellations, moves and changes are matched against the series' whole life, whatever dates are
  published. A series that never meets is reported too. A break that hits no meeting isn't.
- Cancelling a meeting in a break is reported, since there's nothing to cancel, and so is moving one
  from a date that's out of term and has no extra meeting. If a break stops an extra meeting that has
  a `cancel` or `move` line, both lines are reported.
- An extra meeting that no break stops keeps its series from being reported as never meeting. It's
  also a match for the changes that are in force on its date, even if it names its own hours or
  place, as a moved meeting is. But it's never a match for `from DATE meets …`.
- A move is reported for listing a meeting twice even if the two are for different audiences. Two
  series, or a series and an event, may share a date and a start.

### Hours and the clocks
- A meeting or an event with hours belongs to the local date on which it starts, for breaks, terms
  and the published dates. So an event that runs past midnight into a break isn't reported.
- A start that the clock skips is reported by `build`, at the heading of its series or event. If the
  jump takes it past midnight, it's still listed under its date, and the grid puts the real weekday
  before its hours. An end that the clock skips isn't reported: 00:30 to 01:30 on the night that
  London's clocks go forward is published as 00:30 to 02:30, which is still an hour.
- A meeting or an event whose hours, as written, end on the day after the clock table does is refused
  at its heading. The table's years are from 0001 to 9998.

### Sentences, feeds and grids
- A series' sentence describes each of its meetings in a feed, and is below each month in which it's
  listed. It counts cancellations and moves without giving their dates. Its end dates are only limits.
- A sentence's spell starts at its first meeting that isn't cancelled, moved to another time or in a
  break, and is left out if it has none. If no spell is left, the sentence begins "Has no regular
  meetings". It then names no terms or breaks, but still has its counts.
- The plan's order is that of the headings, whatever their kinds. A feed has all of its all-day
  entries first, in that order, and then the rest by their start, and by identifier if that's a tie.
- Feeds are for subscribing to. Their times are in UTC, DTSTAMP is the time of the run, and there's
  no SEQUENCE.
- A partly published sheet says which days it shows even if it has no meetings. For a single day
  that's "Shows 15 January only." A month that's wholly published has no such line.
- A grid gives no place for a cancelled meeting or event, even one that lasts all day.
