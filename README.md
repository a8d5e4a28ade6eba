# calfeeds

calfeeds publishes an organization's calendar. You describe your meetings in a text file, the plan,
with patterns such as "last Thursday monthly", and add breaks, cancellations and moves as they come
up. It writes a feed that calendar apps can subscribe to, and a month grid that you can print, for
each audience and each person. A meeting keeps its identifier when you move or change it, so
subscribers see it change and don't get it twice.

## An example
Run these commands from the top of the project. The first builds the program, and the second checks
a school's plan, [example/school.plan](example/school.plan).

    stet build
    tmp/main check example/school.plan

`check` writes no files. It prints a sentence that says when each series meets, and then one for each
event:

    School council: Meets on the last Thursday of every month from 19:00 to 20:30 starting 28 January 2027, with 1 meeting moved and 1 meeting cancelled.
    Parents' choir: Meets every other Tuesday from 17:30 to 18:30 between 5 January 2027 and 11 April 2027, then every other Wednesday from 17:30 to 18:30 starting 14 April 2027, only during Spring term and Summer term, except during February half term and the choir's trip.
    Staff briefing: Meets every Monday and Friday from 08:15 to 08:30 between 8 January 2027 and 31 May 2027, then every Monday and Friday from 08:00 to 08:15 starting 4 June 2027, only during Spring term and Summer term, except during February half term.
    Spring concert: On Thursday 18 March 2027 from 19:00 to 21:00.
    Sports day: On Friday 2 July 2027, all day.

To publish January to July, give `build` the plan, a table of clock changes, the dates and a folder:

    tmp/main build example/school.plan --clock example/london.clock \
      --from 2027-01-01 --to 2027-07-31 --out tmp/site

`build` prints nothing when all is well. It writes an iCalendar feed (.ics) and a grid (.html) for
each of the school's two audiences, and for Ann, who is in both:

    tmp/site/audiences/parents.html
    tmp/site/audiences/parents.ics
    tmp/site/audiences/staff.html
    tmp/site/audiences/staff.ics
    tmp/site/people/ann.html
    tmp/site/people/ann.ics

Put the feeds where calendar apps can fetch them, and run `build` again whenever you edit the plan.

## The words that this page uses
- A **series** is something that recurs, such as a choir, and a **meeting** is one time that it meets.
  A **regular** meeting comes from the series' pattern, and an **extra** one is added by hand.
- A meeting's **planned date** is the one that its pattern or its `also` line gives it, before any
  move.
- An **entry** is something that's on the calendar just once. It's a one-off **event**, a break that
  you choose to show, or the first or last day of a term that you choose to show.
- An **occurrence** is a meeting or an entry.
- A **reader** is an audience or a person. Each reader gets a feed and a grid.

## The plan
A heading is `KIND NAME: Title`, and its details are indented below it. Headings can come in any
order. A name has a-z, 0-9, `-` and `.`. A line that begins with `#` is a comment.

    calendar riverside.example: Riverside School

    audience staff: Staff
    audience parents: Parents
    person ann: Ann Lee
      in staff, parents

    term spring: Spring term
      dates 2027-01-05 to 2027-03-26
      shown to staff, parents
    break february: February half term
      dates 2027-02-15 to 2027-02-19
      shown to staff, parents

    event concert: Spring concert
      for staff, parents
      dates 2027-03-18
      at 19:00 to 21:00
      place Main hall

    series choir: Choir
      for staff, parents
      meets every other Tuesday
      during term
      at 17:30 to 18:30
      place Music room
      starts 2027-01-05
      cancel 2027-01-19
      move 2027-02-02 to 2027-02-04 at 18:00 to 19:00 in Main hall
      from 2027-03-01 meets every other Wednesday

A plan has one `calendar`, whose name goes into every identifier, so use a domain of your own.
`dates` takes one date, or a range that includes both ends. A break applies to every series and
event, unless it names some in `only NAME, …` or `except NAME, …`. A meeting that falls in a break
is left out, unless [a move outranks it](#moves-and-breaks).

### Series
A series needs `for`, `meets`, `at` and `starts`.

| Under a series | Meaning |
|-|-|
| `for AUDIENCE, …` | It's in these audiences' feeds and grids. |
| `meets PATTERN` | It meets on the dates that this gives. |
| `at TIME to TIME` | These are local times. An end that's before the start is on the next day. |
| `place TEXT` | It meets here. |
| `starts DATE`, `ends DATE` | It has no regular meeting before the first, or after the second. |
| `during term`, `during TERM, …` | Its regular meetings are kept to any term, or to these. |
| `also DATE` | This adds an extra meeting. Add `at` or `in`, as for a move. |
| `cancel DATE` | This cancels the meeting that has that planned date. |
| `move DATE to DATE` | This moves it. Add `at TIME to TIME` or `in PLACE`, or both in that order. |
| `from DATE DETAIL` | This changes `meets`, `at`, `place`, `for` or `title` from that date onward. |

Patterns look like these:

| Weekly | Monthly |
|-|-|
| `every Tuesday` | `last Thursday monthly` |
| `every Monday, Wednesday and Friday` | `first and third Monday monthly` |
| `every other Tuesday` | `day 15 every 3 months` |
| `Tuesday every 3 weeks` | `last day every other month` |

A cancelled meeting stays in the feeds and the grids, marked as cancelled, so that people who saw it
learn that it's off. A moved meeting appears at its new time alone. A move changes only what it
names, and the meeting's other details are those in force on its planned date.

### Extra meetings
An `also` line under a series adds a meeting on a date that has no regular one:

    also 2027-03-13
    also 2027-03-17 at 18:00 to 20:00 in Main hall

An extra meeting has the series' details on its date, apart from those that its line names. `cancel`
and `move` name it by that date. It's held even out of term, before `starts` or after `ends`. But it
gives way to a break as a regular meeting does, and the same [moves](#moves-and-breaks) overrule
that. If a break stops it, its line is reported:

    school.plan:13: choir has no extra meeting on 2027-02-17: that's during February half term

The line is refused if an earlier `also` in the series has its date. So is one whose date names a
regular meeting, even one that's cancelled, moved away or in a break.

A grid marks it "(extra)", unless it's marked as moved or cancelled. The sentence counts the extras
that no break stops, as in "with 2 extra meetings, 1 meeting moved and 1 meeting cancelled". A moved
or cancelled extra is in both counts.

### Events
An event needs `for` and `dates`, and can't have a series' name. To postpone it, edit `dates`.

| Under an event | Meaning |
|-|-|
| `for AUDIENCE, …` | It's in these audiences' feeds and grids. |
| `dates DATE`, `dates DATE to DATE` | It's on this date, or these dates. |
| `at TIME to TIME` | These are local times, on a single date. Without them it lasts all day. |
| `place TEXT` | It's held here. |
| `cancelled` | It stays listed, marked as cancelled. |

Its sentence, such as "On Friday 2 July 2027, all day.", is its description in feeds, and isn't put
below the grid. An event doesn't give way to terms or breaks. But unless it's cancelled, its `dates`
line is reported once for each break that applies to it and includes any of its dates, whatever dates
are published. If you mean it, add `except concert` to the break.

    school.plan:12: concert falls in February half term

### Showing breaks and terms
A break or a term with `shown to AUDIENCE, …` is on those audiences' calendars. That has no bearing
on which series and events it applies to. A break is one all-day entry with its title. A term is two
entries of one day each, "Spring term begins" and "Spring term ends". These have no description, and
`check` prints nothing for them.

**Leaving out `shown to` doesn't keep a break's title private.** The title is in the sentence of each
series that the break interrupts, as in "except during the choir's trip". That sentence is in the
feeds and the grids of all the series' readers, even those that the break isn't shown to.

## The clock table
The clock table keeps meetings at their local hour when the clocks change. It gives the offset from
UTC at the start, each change with the time on the clock just before it, and the last date that it's
good for. It has to cover the dates that you publish.

    starts 2027-01-01 at +00:00
    change 2027-03-28 01:00 to +01:00
    change 2027-10-31 02:00 to +00:00
    ends 2027-12-31

## Reports and exit codes
Both commands report the lines that may not do what you meant, with their line numbers. These include
each cancellation, move or change that matches no meeting, each move that lists a meeting twice, each
extra meeting that a break stops, and each event that falls in a break.

    school.plan:8: choir has no meeting to cancel on 2027-01-08: the pattern doesn't give that date

| Exit code | Meaning |
|-|-|
| 0 | All is well. |
| 1 | Something was reported. `build` still wrote the files. |
| 2 | An input or an option is wrong, and nothing was written. Only the first mistake is given. |
| 3 | The output couldn't be written. Each file is whole, but some may be old. |

## The feeds and the grids
**Each calendar needs its own output folder.** Files are named after their readers alone, so a second
calendar with a `parents` audience would replace the first one's files, with no report. Nothing is
ever deleted from the folder. A feed or a grid for someone who is no longer in the plan is reported.

A grid is a web page that starts a new sheet for each month when you print it from a browser.
**Printing isn't tested, and a busy month may take a second sheet.** If a month is only partly
published, its other days are grey, and a line by its heading says so, as in "Shows 15 to 31 January
only."

In a feed, an all-day entry is given once, in whole dates, and doesn't mark its reader as busy. It's
there, whole, if any of its days is published, even if the clock table doesn't cover the rest. In a
grid it's on each of its published days, with no hours. All-day entries come first in a day, in the
plan's order. Each has to end before 9999-12-31.

## Identifiers
A calendar app uses an identifier to tell a changed occurrence from a new one. A meeting's identifier
looks like `choir_2027-02-02@riverside.example`, and nothing is saved between runs. Moves,
cancellations, breaks, terms, titles, times, places, audiences and the dates that you publish don't
affect it. Renaming a series or the calendar gives its meetings new identifiers, but you can always
change a title.

**To change a series' day, add a `from DATE meets …` line that's dated after any others**, and leave
the earlier `meets` lines as they are. Then a meeting whose date stays keeps its identifier, and the
others pass theirs on within each week, fortnight or month. If you rewrite or remove a `meets` line,
or add one that's dated before another, the identifiers from its date on can change, even those of
meetings that stay.

An extra meeting's identifier is `choir_2027-03-13_extra@riverside.example`, whatever the patterns
are. **To change its date, add a `move`**, since editing the date on its `also` line makes it another
meeting.

An event's identifier is `concert_event@riverside.example`, and likewise a shown break has
`february_break`, and a shown term `spring_begins` and `spring_ends`. Only renaming the heading or the
calendar changes these. So **next year's concert needs a new name, or this year's will move** in
subscribers' calendars. The same goes for next year's breaks and terms.

**Editing `starts` can change identifiers too.** That happens only if the series has a
`from DATE meets …` line, and the edit shifts an "every other" or "every N" first pattern to other
weeks or months. With `meets every other Tuesday` and `from 2027-02-01 meets every other Wednesday`,
the meeting on 3 February is `choir_2027-02-02` under `starts 2027-01-05`, and `choir_2027-02-09`
under `starts 2027-01-12`. So move `starts` by whole fortnights or other rounds of the pattern, or
drop the first meetings with a break.

## Rarer cases
### Moves and breaks
A move that keeps its date, and names hours or a place, gives way to a break that applies to the
series. The meeting is left out and the move's line is reported. If you take the break away, the
meeting is back as the move has it. Any other move outranks a break:

| With a break from 11 to 15 January | What happens to the meeting |
|-|-|
| `move 2027-01-14 to 2027-01-14 in Main hall`, or with `at` | It's left out, and reported. |
| `move 2027-01-14 to 2027-01-14` | It's held anyway, at its usual hours and place. |
| A move to another date, whether out of the break, into it or within it | It's held on that date. |

### A meeting that's listed twice
A move is reported if its meeting ends up with the same date and start, as written, as another of its
series, whatever dates are published. The other may be regular, extra, moved or cancelled, and places
and end times make no difference. Both are still published. A meeting that's been moved away or left
out doesn't count, so you can swap two dates.

    school.plan:8: choir is listed more than once at 19:00 on 2027-03-18

### Hours in a place or a title
A place or a title is the rest of its line, so hours that came after it would be lost in it. A
`from … place` or `from … title` line, or a `move` or an `also` that gives no hours before `in`, is
refused if its place or title has the word "at" or "from", then spaces of any kind, and then a time. A
time is digits followed by one of these, and capitals make no difference:

| After the digits | Refused | Accepted |
|-|-|-|
| A colon | `Hall at 18:00` | `Room 2:15` |
| A full stop and a digit | `Hall from 18.00` | `Room 2.14` |
| "am" or "pm", with or without a space, and with no letter next | `Hall at 6 PM` | `Hall at 10 Amber Road` |

**Hours that are written any other way become part of the place or the title,** and the meeting keeps
its usual ones. That goes for `Hall 18:00`, `Hall at 6`, `Hall at 6 p.m.`, `Hall at 18h00` and
`Hall at noon`. A heading's title, a `place` line and a place that follows its line's hours aren't
checked at all.

### Line separators
Pasted text can have a line separator (U+2028 or U+2029), which some editors show as a new line. A
line with one is refused, in a plan or a clock table, even if it's a comment.

[NOTES.md](NOTES.md) has the finer rules that this page leaves out.

## What's proved and what's tested
The proofs cover the middle of the job. Apart from the one about line endings, they begin once the
plan and the clock table have been read. They end at the list of occurrences from which a feed or a
grid is written. So below, "published" means that it's on that list. They cover the runs that finish.

These are proved, for every input:
- **Dates.** A pattern gives just the days that a wall calendar says it should, counting its weeks
  or months from the first date that fits.
- **Meetings.** Each of the plan's meetings from `--from` to `--to` is published once, and no other
  is. A moved meeting is on its new date alone. None is outside its series' terms or after its end,
  unless it was moved there or is an extra. None is in one of its series' breaks, unless it was moved
  there from another date, or has a move to its own date that names neither hours nor a place.
- **Extra meetings.** Only a break can stop one. No plan is accepted in which a date names both an
  extra meeting and a regular one. Adding, editing or removing extras leaves each regular meeting's
  date, hours, place, title, audiences and identifier alone.
- **Details.** A meeting has the hours and the place that its move names, or failing that, its `also`
  line. Otherwise its hours, place, title and audiences are those in force on its planned date. It's
  marked as moved or cancelled just when it is. Any other extra meeting is marked as extra, and
  nothing else is.
- **Entries.** Each entry that has a day from `--from` to `--to` is published once,
  and no other is. It has its title, place and audiences, and is marked as cancelled just when it is.
  One that lasts all day has exactly its own dates, whatever the clocks do and whichever dates are
  published. An event with hours starts and ends as a meeting does.
- **Times.** A meeting starts when the local clock first shows its start, and ends when it first
  shows its end, by the table's offsets. A time that the clock skips is late by the size of the jump,
  and a meeting that starts late keeps its length. Every meeting ends after it starts.
- **Distinct identifiers.** No two meetings or entries of a plan share one, whatever dates are
  published.
- **Steady identifiers.** An identifier depends on just the calendar's name, its heading's name and:
  for an entry, its kind; for an extra meeting, its planned date; and for a regular meeting, its
  planned date and the series' patterns. A regular meeting also keeps it when you:
  - add, edit or remove `from DATE meets …` lines that are dated after its planned date, both
    before and after the edit;
  - add a `from DATE meets …` line that's dated after all the others, if the meeting's date stays, or
    if it's the only meeting to differ in that round of the patterns and just changes its day. Whether
    a round is a week, a fortnight or a month, and how several changed dates pair up, are only tested;
  - edit `starts`, if the first pattern stays on the same weeks or months.
- **Sentences' starts.** A sentence has a start date for each spell in which the pattern and the
  hours stay the same. The search for that date gives the spell's first regular meeting that isn't
  cancelled or moved to another time, though it may pass over one that's held in a break. Dividing a
  series into spells, and putting the date into the sentence, are only tested.
- **Readers.** Each audience's and each person's list has all of their audiences' meetings and
  entries and no others, with no identifier twice.
- **Reports.** Unless it refuses an input or can't write its output, each command prints a report,
  and exits with 1, for:
  - every cancellation or move that matches no meeting, including a move that a break stops;
  - any two meetings of a series that have the same date and start, as written, by a report for
    each of them that has a move;
  - every extra meeting that a break stops;
  - every event that isn't cancelled and has a day in a break that applies to it.
- **Line endings.** When a file is split into lines, none of Unicode's line endings is left inside a
  line or a comment.
- **Files.** `build` writes nothing if it refuses an input. The program's only ways to change the
  disk are to make a folder and to replace a file whole.

These are only tested:
- **Reading.** Tests check that a good plan or clock table is accepted, and read as it's written. This
  includes which pattern a phrase stands for, that each `also` line gives an extra, and which entries
  a heading gives, such as a term's two. It also includes **which breaks and terms apply to a
  series**, by `only`, `except` and `during`, and that **hours in a place or a title are refused**.
- **Writing.** Tests check that every feed and grid is saved, and under the right name. They check
  all of their text, such as their order, the days of a grid on which things are drawn, and the
  sentences with their counts.
- **The rest of the reports.** Tests check what a report says, including its line number, that an
  event gets one for each break, and that a move gets just one. They also cover the kinds that aren't
  listed above, and that nothing is reported without cause.
- **Exit codes.** Tests check when the code is 0, 2 or 3.

The tests compare generated plans with slow models, from the plan's text to the feeds, the grids, the
reports of meetings that are listed twice and of events and extra meetings in breaks, and each
sentence's start dates and counts. The days that a sheet says it shows are checked on generated
dates. `build` is also run on a simulated disk that fails. Scripts check that its work grows only with
what it writes, up to 10,000 people in 2,500 audiences.

## Working on the program
`stet test` runs the tests. Before a change lands, `stet prove --thorough` and
`stet test --thorough --scripts` have to pass.

| Where | What's there |
|-|-|
| src/plan_file.stet, src/clock_table.stet | These read the two inputs. |
| src/series.stet, src/schedule.stet | These work out which occurrences there are, and when. |
| src/identity.stet, src/identifier.stet | The first traces a meeting through changes of pattern, and the second spells identifiers. |
| src/reports/ | Each kind of report about a plan's lines has a file here. |
| src/english.stet, src/ics.stet, src/grid.stet | These write the sentences, the feeds and the grids. |
| src/commands/ | These tests run the whole program on a simulated machine. |
| src/series_model.tests, src/entry_model.tests | These are the slow models. |
| test/ | These scripts run the built program, mostly on large plans. |
