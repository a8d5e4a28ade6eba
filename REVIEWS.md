# Reviews

## 2027-01-07, at f9d97d7

### What I tried
- 4,000 random plans against a model written apart from the program, with terms, breaks, changes,
  moves, cancellations and extras, in eight real time zones (changes at midnight, of half an hour and
  of a whole day). Feeds, grids, the sentences' counts and the reports of missing meetings all agreed.
- By hand: extras against moves, cancellations, `ends` and new patterns; years 0000 and 9999; markup,
  emoji and text that isn't UTF-8; a plan that's piped in or cut short; links in the output folder
  (one that leads out of it exits with 3); and six builds into one folder at once.
- Sizes: 1,040 changes of pattern, 5,000 unmatched cancellations and 400 years each took under 2
  seconds, and 3,000 people took 7.
- There was no browser or calendar app, so I read the grids and feeds only as text.

### Bugs
**1. Hours that follow a place can still be lost in its name (minor).**

    calendar x.example: X
    audience a: A
    series c: Choir
      for a
      meets every Thursday
      at 19:00 to 20:00
      starts 2027-01-07
      also 2027-03-13 in Main hall at 18.00 to 20.00

Build March 2027 with example/london.clock.

- Right answer: line 8 is refused, with exit 2, as it is with `at 18:00 to 20:00`. NOTES.md says that
  a place with "at" and a time in it is refused here, since those were likely meant as hours.
- What it did: it exits with 0 and reports nothing. The feed has `DTSTART:20270313T190000Z` and
  `LOCATION:Main hall at 18.00 to 20.00`, so calendars show the rehearsal an hour late.
- The same happens with `at 6pm`, and with `at 18:00 to 20:00` if the space after "at" is a no-break
  one (U+00A0), as pasted text can have. That line looks just like the one that's refused. All three
  also get through in `move … in` and `from … place`.

### For the owner to decide
These follow README.md and NOTES.md, or aren't covered there, but could hurt someone. The examples use
the series above. Each that I ran exits with 0, unless it says otherwise.

1. **Cancelling a date leaves on a meeting that was moved to it.** With `move 2027-03-11 to
   2027-03-18` and `cancel 2027-03-18`, the 18th has one cancelled meeting and one that's on, at the
   same hour. Likewise, an `also` on a date to which a meeting was moved lists the choir twice.
   Should these be reported?
2. **A break that's added later doesn't stop a meeting that was moved into it** from another date,
   and nothing says so, though an event or an extra in that break is reported. Nor is an overnight
   meeting reported if it runs into a break.
3. **A break's title reaches people it isn't shown to.** A break "Disciplinary hearing" that's
   `shown to b` is named in the sentence in a's feed and grid, if it stops one of their meetings.
4. **A sentence ignores `from DATE for …`.** After `from 2027-03-15 for b`, a's last sheet still says
   "Meets every Thursday … starting 7 January 2027", with no end.
5. **A meeting that's moved past a change keeps the old details.** With `from 2027-03-12 place New`
   and `move 2027-03-11 to 2027-03-16`, people are sent to the old room on the 16th.
6. **Some slips of the pen get no report.** `move 2027-03-11 to 2072-03-12` takes the meeting out of
   the feeds, and `also 2026-03-13` never appears. `at 18:00 to 08:30` lasts all night.
   `in Main hall from 18:00 to 20:00` and `in Hall # not confirmed` are published as places. A plan
   that has lost its last lines is published without them.
7. **A removed person's feed and grid stay in the folder,** and go stale. That's reported, with exit 1.
8. **A busy month may not fit on one sheet** (not seen, since I couldn't print). The grid's rows grow
   with their entries, and its heading isn't repeated. A second sheet would have neither the month nor
   "Shows … only", against rule 9. Try printing the example with two daily clubs added.

## 2027-01-07, a second look, at 7c239e0

### What I tried
I looked where the review above didn't. Its bug is still there.
- **Identifiers and sentences.** 3,000 random series, each given up to six `from DATE meets …` lines,
  one at a time. A meeting whose date stayed always kept its identifier, and none passed to or from a
  date before the change. A script that read only the English sentence got just the feed's dates and
  hours (these had no moves, cancellations or extras). Shuffling a series' lines, using tabs and CR LF,
  or publishing fewer dates changed nothing.
- **Reading.** 20,000 damaged copies of the example and its clock table gave no panic or hang, and a
  refusal never wrote anything. Near misses for dates, times and patterns were refused.
- **Files.** Odd names and `--out` paths, a plan given twice over, a feed given as the plan, one output
  folder inside another, and a folder, pipe or link in a feed's place. 90 builds were killed by
  signals: each feed and grid stayed whole, and the next build left no temporary file.
- **Sizes.** Many people together with many classes, and hours that change every week or every day.
- I had no browser or calendar app either, so point 8 above is still untried.

### Bugs
**1. A plan with many people and many series takes minutes where seconds would do (minor).**
This prints a college's plan, with 10,000 students who each take 5 of 2,500 weekly classes:

    people, classes = 10000, 2500
    print("calendar x.example: X")
    for c in range(classes):
        print(f"audience c{c}: Class {c}\nseries c{c}: Class {c}\n  for c{c}\n  meets every Monday")
        print("  at 09:00 to 10:00\n  starts 2027-01-01")
    for p in range(people):
        print(f"person p{p}: P\n  in", ", ".join(f"c{(5 * p + k) % classes}" for k in range(5)))

Build all of 2027 with example/london.clock.

- Right answer: about 20 seconds. With `classes = 50`, each student still has 260 meetings and nearly
  as much is written (901 MB against 978 MB), and that takes 17 seconds, with 5 of user CPU time.
- What it did: it took 2 minutes 12 seconds, with 111 seconds of user CPU time. Halving both numbers
  takes 25 seconds, so twice the size costs four or five times as much. Every edit, even one
  cancellation, needs a whole build. A school of 1,500 pupils, each in 10 of 600 classes, took 17 seconds.

I found no new wrong answer.

### For the owner to decide
These go on from the list above, and use its series. Each exits with 0 and reports nothing.

9. **Hours that often change make the sentence unreadable, and the feed huge.** A weekly service that
   follows sunset, with a `from DATE at …` line for each week of 2027, gets a sentence of about 790
   words. It's under every month's grid and in every meeting. A daily one gets 8,000 words, and a feed
   of 20 MB for 365 meetings. Should a sentence be cut short, or cover only the dates nearby?
10. **A second calendar that's built into the same folder replaces the first's feeds,** if they have
    the same names for audiences and people. Subscribers to one school's `parents.ics` get the other's.
11. **Tidying a plan gives coming meetings new identifiers,** as README.md warns, but nothing does at
    the time. With `from 2027-02-01 meets every Wednesday`, 3 March is `c_2027-03-04`. Fold that line
    into `meets` and `starts`, and the same meeting is `c_2027-03-03`. An edit to `starts` can do it too.
12. **Running out of terms or clock changes isn't reported.** If the last term ends in March, a series
    with `during term` gives empty sheets for the autumn, though it has no `ends`. If london.clock's
    `ends` is put a year later with no new changes, that summer's meetings are an hour late.
13. **Two patterns may not mean what they seem to.** `every other Sunday and Monday` gives 7, 15, 21
    and 29 March, never two days running, since weeks begin on Monday. `day 31 every other month` is
    described as "the 31st of every other month that has one". That can be read as January, May,
    August and December, but it meets in January, March, May and July.
14. **Some lines can be swallowed.** A Unicode line separator (U+2028), which pasted text can have and
    some editors show as a new line, neither ends a line nor is refused. So a `cancel` after one
    becomes part of the place or the comment before it, and the meeting stays on. And
    `from 2027-03-10 title Senior choir at 18:00 to 19:00` keeps the old hours, though a place that's
    written that way is refused.
