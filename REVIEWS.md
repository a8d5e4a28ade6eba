# Reviews

## 2027-01-07, at f9d97d7

### What I tried
- 4,000 random plans against a model written apart from the program, with terms, breaks, changes,
  moves, cancellations and extras, in eight real time zones (changes at midnight, of half an hour and
  of a whole day). Feeds, grids, the sentences' counts and the reports of missing meetings all agreed.
- By hand: extras against moves, cancellations, `ends` and new patterns; years 0000 and 9999; markup,
  emoji and text that isn't UTF-8; a plan that's piped in or cut short; links in the output folder
  (one that leads out of it exits with 3); and six builds into one folder at once.
- Sizes: 1,040 changes of pattern, 5,000 unmatched cancellations and 400 years each took under 2
  seconds, and 3,000 people took 7.
- There was no browser or calendar app, so I read the grids and feeds only as text.

### Bugs
**1. Hours that follow a place can still be lost in its name (minor).**

    calendar x.example: X
    audience a: A
    series c: Choir
      for a
      meets every Thursday
      at 19:00 to 20:00
      starts 2027-01-07
      also 2027-03-13 in Main hall at 18.00 to 20.00

Build March 2027 with example/london.clock.

- Right answer: line 8 is refused, with exit 2, as it is with `at 18:00 to 20:00`. NOTES.md says that
  a place with "at" and a time in it is refused here, since those were likely meant as hours.
- What it did: it exits with 0 and reports nothing. The feed has `DTSTART:20270313T190000Z` and
  `LOCATION:Main hall at 18.00 to 20.00`, so calendars show the rehearsal an hour late.
- The same happens with `at 6pm`, and with `at 18:00 to 20:00` if the space after "at" is a no-break
  one (U+00A0), as pasted text can have. That line looks just like the one that's refused. All three
  also get through in `move … in` and `from … place`.

### For the owner to decide
These follow README.md and NOTES.md, or aren't covered there, but could hurt someone. The examples use
the series above. Each that I ran exits with 0, unless it says otherwise.

1. **Cancelling a date leaves on a meeting that was moved to it.** With `move 2027-03-11 to
   2027-03-18` and `cancel 2027-03-18`, the 18th has one cancelled meeting and one that's on, at the
   same hour. Likewise, an `also` on a date to which a meeting was moved lists the choir twice.
   Should these be reported?
2. **A break that's added later doesn't stop a meeting that was moved into it** from another date,
   and nothing says so, though an event or an extra in that break is reported. Nor is an overnight
   meeting reported if it runs into a break.
3. **A break's title reaches people it isn't shown to.** A break "Disciplinary hearing" that's
   `shown to b` is named in the sentence in a's feed and grid, if it stops one of their meetings.
4. **A sentence ignores `from DATE for …`.** After `from 2027-03-15 for b`, a's last sheet still says
   "Meets every Thursday … starting 7 January 2027", with no end.
5. **A meeting that's moved past a change keeps the old details.** With `from 2027-03-12 place New`
   and `move 2027-03-11 to 2027-03-16`, people are sent to the old room on the 16th.
6. **Some slips of the pen get no report.** `move 2027-03-11 to 2072-03-12` takes the meeting out of
   the feeds, and `also 2026-03-13` never appears. `at 18:00 to 08:30` lasts all night.
   `in Main hall from 18:00 to 20:00` and `in Hall # not confirmed` are published as places. A plan
   that has lost its last lines is published without them.
7. **A removed person's feed and grid stay in the folder,** and go stale. That's reported, with exit 1.
8. **A busy month may not fit on one sheet** (not seen, since I couldn't print). The grid's rows grow
   with their entries, and its heading isn't repeated. A second sheet would have neither the month nor
   "Shows … only", against rule 9. Try printing the example with two daily clubs added.
