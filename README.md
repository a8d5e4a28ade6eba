# calfeeds

Expands a plan of recurring meetings, with its breaks, cancellations, moves and changes, into an
iCalendar feed and a printable month grid for each audience and each person. A meeting keeps its
identifier through edits, so subscribers see it change and not turn up twice.

    stet build
    tmp/main check example/school.plan
    tmp/main build example/school.plan --clock example/london.clock \
      --from 2027-01-01 --to 2027-07-31 --out tmp/site

`check` prints a sentence that says when each series meets. `build` writes NAME.ics and NAME.html
in the folders audiences/ and people/. A browser prints the page one month to a sheet. If a month is
only partly published, its other days are grey, and a line by its heading says so, as in "Shows 15
to 31 January only." Both commands report each cancellation, move or change that matches no meeting,
with its line.

| Exit code | Meaning |
|-|-|
| 0 | All is well. |
| 1 | Something was reported. The files were still written. |
| 2 | An input or an option is wrong. Nothing was written. |
| 3 | The output couldn't be written. Each file is whole, but some may be old. |

## The plan
A heading is `KIND NAME: Title`, and its details are indented below it. Headings can come in any
order. A name has a-z, 0-9, `-` and `.`. A line that begins with `#` is a comment.

    calendar riverside.example: Riverside School

    audience staff: Staff
    audience parents: Parents
    person ann: Ann Lee
      in staff, parents

    term spring: Spring term
      dates 2027-01-05 to 2027-03-26
    break february: February half term
      dates 2027-02-15 to 2027-02-19

    series choir: Choir
      for staff, parents
      meets every other Tuesday
      during term
      at 17:30 to 18:30
      place Music room
      starts 2027-01-05
      cancel 2027-01-19
      move 2027-02-02 to 2027-02-04 at 18:00 to 19:00 in Main hall
      from 2027-03-01 meets every other Wednesday

A plan has one `calendar`, whose name goes into every identifier, so use a domain of your own.
`dates` takes one date, or a range that includes both ends. A break applies to every series, unless
it has `only SERIES, …` or `except SERIES, …`. A series needs `for`, `meets`, `at` and `starts`.

| Under a series | Meaning |
|-|-|
| `for AUDIENCE, …` | Whose feeds it's in. |
| `meets PATTERN` | Which dates it falls on. |
| `at TIME to TIME` | Local times. An end that's before the start is on the next day. |
| `place TEXT` | Where it meets. |
| `starts DATE`, `ends DATE` | The first and last dates on which it may meet. |
| `during term`, `during TERM, …` | It meets only in any term, or only in these. |
| `cancel DATE` | Cancels the meeting that the pattern puts on that date. |
| `move DATE to DATE` | Moves it. Add `at TIME to TIME` or `in PLACE`, or both in that order. |
| `from DATE DETAIL` | Changes `meets`, `at`, `place`, `for` or `title` from that date onward. |

A move that keeps its date, and names hours or a place, gives way to a break that applies to the
series. The meeting is left out and the move's line is reported. If you take the break away, the
meeting is back as the move has it. Any other move outranks a break:

| With a break from 11 to 15 January | The meeting |
|-|-|
| `move 2027-01-14 to 2027-01-14 in Main hall`, or with `at` | Is left out, and reported. |
| `move 2027-01-14 to 2027-01-14` | Is held anyway, at its usual hours and place. |
| A move to another date, whether out of the break, into it or within it | Is held on that date. |

Patterns look like these:

| Weekly | Monthly |
|-|-|
| `every Tuesday` | `last Thursday monthly` |
| `every Monday, Wednesday and Friday` | `first and third Monday monthly` |
| `every other Tuesday` | `day 15 every 3 months` |
| `Tuesday every 3 weeks` | `last day every other month` |

## The clock table
It gives the offset from UTC at the start, each change with the time on the clock just before it,
and the last date that it's good for. It has to cover the dates that you publish.

    starts 2027-01-01 at +00:00
    change 2027-03-28 01:00 to +01:00
    change 2027-10-31 02:00 to +00:00
    ends 2027-12-31

## Identifiers
An identifier looks like `choir_2027-02-02@riverside.example`, and nothing is saved between runs.
Moves, cancellations, breaks, terms, titles, times, places, audiences and the dates that you publish
don't affect it. **To change a series' day, add a `from DATE meets …` line that's dated after any
others**, and leave the earlier `meets` lines as they are. Then a meeting whose date stays keeps its
identifier, and the others pass theirs on within each week, fortnight or month. A line that's dated
before another can change the identifiers from its date on, even of meetings that stay. Renaming a
series or the calendar gives its meetings new identifiers, but you can always change a title.

**Editing `starts` can change identifiers too.** That happens only if the series has a
`from DATE meets …` line, and the edit shifts an "every other" or "every N" first pattern to other
weeks or months. With `meets every other Tuesday` and `from 2027-02-01 meets every other Wednesday`,
the meeting on 3 February is `choir_2027-02-02` under `starts 2027-01-05`, and `choir_2027-02-09`
under `starts 2027-01-12`. So move `starts` by whole fortnights or other rounds of the pattern, or
drop the first meetings with a break.

## What's proved and what's tested
The proofs begin once the plan and the clock table have been read, and end at the list of meetings
that's handed to the code that writes a feed or a grid. They cover the runs that finish.

Proved, for every input:
- **Dates.** A pattern gives just the days that a wall calendar says it should, counting its weeks
  or months from the first date that fits. Which pattern a phrase stands for is only tested.
- **Meetings.** `build` publishes each of the plan's meetings from `--from` to `--to` once, and no
  other. A moved meeting is on its new date alone. None is out of term or after the end unless it
  was moved there. None is in a break unless it was moved there from another date, or has a move to
  its own date that names neither hours nor a place.
- **Details.** A meeting has the hours and the place that its move names. Otherwise its hours, place,
  title and audiences are those of the latest change on or before its original date. It's marked as
  moved or cancelled if, and only if, it is.
- **Times.** A meeting starts when the local clock first shows its start, and ends when it first
  shows its end, by the table's offsets. A time that the clock skips is late by the size of the jump,
  and a meeting that starts late keeps its length. Every meeting ends after it starts.
- **Distinct identifiers.** No two meetings of a plan share one, whatever dates are published.
- **Steady identifiers.** One is worked out from just the two names, the series' patterns and the
  date that they gave the meeting. These edits leave it alone:
  - any edit to the `from DATE meets …` lines whose dates are, and stay, after the meeting's
    original date;
  - adding such a line after the others, if the meeting's date stays, or if it's traded for one other
    date and nothing else differs in that round of the patterns. Whether a round is a week, a
    fortnight or a month, and how several changed dates pair up, are only tested;
  - an edit to `starts` that keeps the first pattern on the same weeks or months.
- **Sentences' starts.** The date that's found for the start of a spell, in which the pattern and the
  hours stay the same, has a meeting that isn't cancelled and keeps its date and its written hours.
  No earlier one in the spell is passed over, unless it's in a break. Dividing a series into spells,
  and putting them into words, are only tested.
- **Readers.** Each reader's feed and grid are made from all of their audiences' meetings and no
  others, with no identifier twice. That each is saved under that reader's name is only tested.
- **Reports.** Unless it exits with 2 or 3, each command prints a report for every cancellation or
  move that matches no meeting, including a move that a break stops, and then exits with 1. One that
  matches isn't picked out. What a report says, including its line number, is only tested. So are
  the other reports, and that a run with nothing to report exits with 0.
- **Files.** `build` writes nothing if it refuses an input. The program's only ways to change the
  disk are to make a folder and to replace a file whole.

Only tested: that the two files are read as they're written, and the text of the sentences, the
feeds and the grids, including their order. Generated plans are compared with a slow model, from the
plan's text to the feed's, the grid's and the dates on which a sentence starts. The days that a sheet
says it shows are checked on generated dates. `build` is also run on a simulated disk that fails.
