# calfeeds

Expands a plan of recurring meetings, with its breaks, cancellations, moves and changes, into an
iCalendar feed and a printable month grid for each audience and each person. One-off events, holidays
and term dates can go on the same calendar. A meeting or an event keeps its identifier through edits,
so subscribers see it change and not turn up twice.

    stet build
    tmp/main check example/school.plan
    tmp/main build example/school.plan --clock example/london.clock \
      --from 2027-01-01 --to 2027-07-31 --out tmp/site

`check` prints a sentence that says when each series meets, and then one for each event. `build`
writes NAME.ics and NAME.html in the folders audiences/ and people/. A browser prints the page one
month to a sheet. If a month is only partly published, its other days are grey, and a line by its
heading says so, as in "Shows 15 to 31 January only." Both commands report each cancellation, move or
change that matches no meeting, each extra meeting that a break stops, and each event that falls in a
break, with its line.

| Exit code | Meaning |
|-|-|
| 0 | All is well. |
| 1 | Something was reported. The files were still written. |
| 2 | An input or an option is wrong. Nothing was written. |
| 3 | The output couldn't be written. Each file is whole, but some may be old. |

## The plan
A heading is `KIND NAME: Title`, and its details are indented below it. Headings can come in any
order. A name has a-z, 0-9, `-` and `.`. A line that begins with `#` is a comment.

    calendar riverside.example: Riverside School

    audience staff: Staff
    audience parents: Parents
    person ann: Ann Lee
      in staff, parents

    term spring: Spring term
      dates 2027-01-05 to 2027-03-26
      shown to staff, parents
    break february: February half term
      dates 2027-02-15 to 2027-02-19
      shown to staff, parents

    event concert: Spring concert
      for staff, parents
      dates 2027-03-18
      at 19:00 to 21:00
      place Main hall

    series choir: Choir
      for staff, parents
      meets every other Tuesday
      during term
      at 17:30 to 18:30
      place Music room
      starts 2027-01-05
      cancel 2027-01-19
      move 2027-02-02 to 2027-02-04 at 18:00 to 19:00 in Main hall
      from 2027-03-01 meets every other Wednesday

A plan has one `calendar`, whose name goes into every identifier, so use a domain of your own.
`dates` takes one date, or a range that includes both ends. A break applies to every series and
event, unless it names some in `only NAME, …` or `except NAME, …`.

### Series
A series needs `for`, `meets`, `at` and `starts`.

| Under a series | Meaning |
|-|-|
| `for AUDIENCE, …` | Whose feeds it's in. |
| `meets PATTERN` | Which dates it falls on. |
| `at TIME to TIME` | Local times. An end that's before the start is on the next day. |
| `place TEXT` | Where it meets. |
| `starts DATE`, `ends DATE` | The first and last dates on which it may have a regular meeting. |
| `during term`, `during TERM, …` | Keeps its regular meetings to any term, or to these. |
| `also DATE` | Adds an extra meeting. Add `at` or `in`, as for a move. |
| `cancel DATE` | Cancels the meeting that the pattern or an `also` line puts on that date. |
| `move DATE to DATE` | Moves it. Add `at TIME to TIME` or `in PLACE`, or both in that order. |
| `from DATE DETAIL` | Changes `meets`, `at`, `place`, `for` or `title` from that date onward. |

A move that keeps its date, and names hours or a place, gives way to a break that applies to the
series. The meeting is left out and the move's line is reported. If you take the break away, the
meeting is back as the move has it. Any other move outranks a break:

| With a break from 11 to 15 January | The meeting |
|-|-|
| `move 2027-01-14 to 2027-01-14 in Main hall`, or with `at` | Is left out, and reported. |
| `move 2027-01-14 to 2027-01-14` | Is held anyway, at its usual hours and place. |
| A move to another date, whether out of the break, into it or within it | Is held on that date. |

Patterns look like these:

| Weekly | Monthly |
|-|-|
| `every Tuesday` | `last Thursday monthly` |
| `every Monday, Wednesday and Friday` | `first and third Monday monthly` |
| `every other Tuesday` | `day 15 every 3 months` |
| `Tuesday every 3 weeks` | `last day every other month` |

### Extra meetings
    also 2027-03-13
    also 2027-03-17 at 18:00 to 20:00 in Main hall

An extra meeting has the series' details on its date, apart from those that its line names. `cancel`
and `move` name it by that date. It's held even out of term, before `starts` or after `ends`. But it
gives way to a break as a regular meeting does, and the same moves overrule that. If a break stops
it, its line is reported:

    school.plan:13: choir has no extra meeting on 2027-02-17: that's during February half term

The line is refused if an earlier `also` in the series has its date. So is one whose date names a
regular meeting, even one that's cancelled, moved away or in a break.

A grid marks it "(extra)", unless it's marked as moved or cancelled. The sentence counts the extras
that no break stops, as in "with 2 extra meetings, 1 meeting moved and 1 meeting cancelled". A moved
or cancelled extra is in both counts.

### Events
An event needs `for` and `dates`, and can't have a series' name. To postpone it, edit `dates`.

| Under an event | Meaning |
|-|-|
| `for AUDIENCE, …` | Whose feeds it's in. |
| `dates DATE`, `dates DATE to DATE` | When it is. |
| `at TIME to TIME` | Local times, as for a meeting, on a single date. Without this it lasts all day. |
| `place TEXT` | Where it is. |
| `cancelled` | It stays listed, marked as cancelled. |

Its sentence, such as "On Friday 2 July 2027, all day.", is its description in feeds, and isn't put
below the grid. An event doesn't give way to terms or breaks. But unless it's cancelled, its `dates`
line is reported once for each break that applies to it and includes any of its dates, whatever dates
are published. If you mean it, add `except concert` to the break.

    school.plan:12: concert falls in February half term

### Holidays and term dates
A break or a term with `shown to AUDIENCE, …` is on those audiences' calendars, which changes no
meeting. A break is one all-day entry with its title. A term is two of one day each, "Spring term
begins" and "Spring term ends". These have no description, and `check` prints nothing for them.

In a feed, anything that lasts all day is one entry in whole dates, which doesn't mark its reader as
busy. It's there, whole, if any of its days is published, even if the clock table doesn't cover the
rest. It has to end before 9999-12-31. In a grid it's on each of its published days, with no hours.
All-day entries come first in a day, in the plan's order.

## The clock table
It gives the offset from UTC at the start, each change with the time on the clock just before it,
and the last date that it's good for. It has to cover the dates that you publish.

    starts 2027-01-01 at +00:00
    change 2027-03-28 01:00 to +01:00
    change 2027-10-31 02:00 to +00:00
    ends 2027-12-31

## Identifiers
A meeting's looks like `choir_2027-02-02@riverside.example`, and nothing is saved between runs.
Moves, cancellations, breaks, terms, titles, times, places, audiences and the dates that you publish
don't affect it. **To change a series' day, add a `from DATE meets …` line that's dated after any
others**, and leave the earlier `meets` lines as they are. Then a meeting whose date stays keeps its
identifier, and the others pass theirs on within each week, fortnight or month. A line that's dated
before another can change the identifiers from its date on, even of meetings that stay. Renaming a
series or the calendar gives its meetings new identifiers, but you can always change a title.

**Editing `starts` can change identifiers too.** That happens only if the series has a
`from DATE meets …` line, and the edit shifts an "every other" or "every N" first pattern to other
weeks or months. With `meets every other Tuesday` and `from 2027-02-01 meets every other Wednesday`,
the meeting on 3 February is `choir_2027-02-02` under `starts 2027-01-05`, and `choir_2027-02-09`
under `starts 2027-01-12`. So move `starts` by whole fortnights or other rounds of the pattern, or
drop the first meetings with a break.

An extra meeting's is `choir_2027-03-13_extra@riverside.example`, whatever the patterns are. **To
change its date, add a `move`**, since editing the date on its `also` line makes it another meeting.

An event's identifier is `concert_event@riverside.example`, and likewise a shown break has
`february_break`, and a shown term `spring_begins` and `spring_ends`. Only renaming the heading or the
calendar changes these. So **next year's concert needs a new name, or this year's will move** in
subscribers' calendars. The same goes for next year's breaks and terms.

## What's proved and what's tested
The proofs begin once the plan and the clock table have been read, and end at the list of meetings
and entries that's handed to the code that writes a feed or a grid. They cover the runs that finish.

Proved, for every input:
- **Dates.** A pattern gives just the days that a wall calendar says it should, counting its weeks
  or months from the first date that fits. Which pattern a phrase stands for is only tested.
- **Meetings.** `build` publishes each of the plan's meetings from `--from` to `--to` once, and no
  other. A moved meeting is on its new date alone. None is out of term or after the end unless it
  was moved there or is an extra. None is in a break unless it was moved there from another date, or
  has a move to its own date that names neither hours nor a place.
- **Extra meetings.** Only a break can stop one. No plan is accepted in which a date names both an
  extra meeting and a regular one. Adding, editing or removing extras leaves each regular meeting's
  date, hours, identifier and other details alone. That each `also` line gives an extra, and that no
  good one is refused, are only tested.
- **Details.** A meeting has the hours and the place that its move names, or failing that, its `also`
  line. Otherwise its hours, place, title and audiences are those of the latest change on or before
  its original date. It's marked as moved or cancelled if, and only if, it is, and as extra just if
  it's an extra that's neither.
- **Events, breaks and terms.** `build` publishes each entry that has a day from `--from` to `--to`
  once, and no other, with its title, place and audiences, and marked as cancelled only if it is. One
  that lasts all day has exactly its own dates, whatever the clocks do and whichever dates are
  published. An event with hours starts and ends as a meeting does. Which entries a heading gives,
  such as a term's two, is only tested, and so is which days of a grid they're drawn on.
- **Times.** A meeting starts when the local clock first shows its start, and ends when it first
  shows its end, by the table's offsets. A time that the clock skips is late by the size of the jump,
  and a meeting that starts late keeps its length. Every meeting ends after it starts.
- **Distinct identifiers.** No two meetings or entries of a plan share one, whatever dates are
  published.
- **Steady identifiers.** An entry's is worked out from just its kind, its name and the calendar's. An
  extra meeting's comes from just the two names and the date on its line. A regular meeting's comes
  from just the two names, the series' patterns and the date that they gave it. These edits leave it
  alone:
  - any edit to the `from DATE meets …` lines whose dates are, and stay, after the meeting's
    original date;
  - adding such a line after the others, if the meeting's date stays, or if it's traded for one other
    date and nothing else differs in that round of the patterns. Whether a round is a week, a
    fortnight or a month, and how several changed dates pair up, are only tested;
  - an edit to `starts` that keeps the first pattern on the same weeks or months.
- **Sentences' starts.** The date that's found for the start of a spell, in which the pattern and the
  hours stay the same, has a regular meeting that isn't cancelled and keeps its date and its written
  hours. No earlier one in the spell is passed over, unless it's in a break. Dividing a series into
  spells, putting them into words and counting meetings are only tested.
- **Readers.** Each reader's feed and grid are made from all of their audiences' meetings and
  entries and no others, with no identifier twice. That each is saved under that reader's name is
  only tested.
- **Reports.** Unless it exits with 2 or 3, each command prints a report for every cancellation or
  move that matches no meeting, including a move that a break stops, for every extra meeting that a
  break stops, and for every event that isn't cancelled and has a day in a break that applies to it.
  It then exits with 1. No other cancellation, move, `also` line or event's dates are picked out. What
  a report says, including its line number, is only tested, and so is that an event has one for each
  break. So are the other reports, and that a run with nothing to report exits with 0.
- **Files.** `build` writes nothing if it refuses an input. The program's only ways to change the
  disk are to make a folder and to replace a file whole.

Only tested: that the two files are read as they're written, and the text of the sentences, the
feeds and the grids, including their order. Generated plans are compared with slow models, from the
plan's text to the feed's, the grid's, the reports of events and extra meetings in breaks, the dates on
which a sentence starts and its counts. The days that a sheet says it shows are checked on generated
dates. `build` is also run on a simulated disk that fails.
