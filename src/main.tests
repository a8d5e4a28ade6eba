// These tests run the real main on a simulated machine.
import zone
import server/scenarios { CommandResult, read_file, run_command, write_file }
import ./helpers { choir_with, gala, london, riverside_with, school, spring_choir_with }

fn with_tool(scene: fn()) {
  scenarios.run(main, autostart: false, files: [("school", school), ("london", london)], scene)
}

test "check says when each series meets" with scenarios {
  stdout = """
    School council: Meets on the last Thursday of every month from 19:00 to 20:30 starting 28 January 2027, with 1 meeting moved and 1 meeting cancelled.
    Parents' choir: Meets every other Tuesday from 17:30 to 18:30 between 5 January 2027 and 11 April 2027, then every other Wednesday from 17:30 to 18:30 starting 14 April 2027, only during Spring term and Summer term, except during February half term and the choir's trip.
    Staff briefing: Meets every Monday and Friday from 08:15 to 08:30 between 8 January 2027 and 31 May 2027, then every Monday and Friday from 08:00 to 08:15 starting 4 June 2027, only during Spring term and Summer term, except during February half term.
    Spring concert: On Thursday 18 March 2027 from 19:00 to 21:00.
    Sports day: On Friday 2 July 2027, all day.

    """
  with_tool(() => {
    expect run_command("check school") == CommandResult { stdout }
  })
}

test "a plan that can't be read exits with 2" with scenarios {
  with_tool(() => {
    write_file("plan", choir_with(" ends soon"))
    expect run_command("check plan")
      == CommandResult { exit_code: 2, stderr: "plan:8: 'soon' isn't a date such as 2027-03-25\n" }
    expect run_command("check absent")
      == CommandResult { exit_code: 2, stderr: "calfeeds: absent: no such file or folder\n" }
  })
}

test "check reports an exception that matches nothing, and exits with 1" with scenarios {
  with_tool(() => {
    write_file("plan", choir_with(" cancel 2027-01-08"))
    expect run_command("check plan") == CommandResult {
      exit_code: 1,
      stdout: "Choir: Meets every Thursday from 19:00 to 20:00 starting 7 January 2027.\n",
      stderr: "plan:8: choir has no meeting to cancel on 2027-01-08: "
        + "the pattern doesn't give that date\n",
    }
  })
}

fn build(plan: Str, from: Str = "2027-01-01", to: Str = "2027-12-31") -> CommandResult {
  run_command("build {plan} --clock london --from {from} --to {to} --out site")
}

fn written(name: Str) -> Text { read_file("site/{name}") else panic("{name} wasn't written") }

// Leaves out the time of the run.
fn feed_lines(name: Str) -> List<Text> {
  written(name)
    .split_text("\r\n")
    .filter(line => not line.starts_with("DTSTAMP:"))
    .map(line => "{line}")
}

// The number of feeds and grids on the whole disk.
fn files_written() -> Int {
  scenarios.count_files_containing("BEGIN:VCALENDAR") + scenarios.count_files_containing("<html")
}

// Expects both commands to refuse the plan with this "LINE: MESSAGE", and to write nothing.
fn expect_refused(plan: Str, mistake: Str) {
  write_file("plan", plan)
  refused = CommandResult { exit_code: 2, stderr: "plan:{mistake}\n" }
  expect run_command("check plan") == refused
  expect build("plan") == refused
  expect files_written() == 0
}

test "build writes a whole feed" with scenarios {
  expected = """
    BEGIN:VCALENDAR
    VERSION:2.0
    PRODID:-//calfeeds//EN
    METHOD:PUBLISH
    X-WR-CALNAME:Riverside School: Ann Lee
    BEGIN:VEVENT
    UID:council_2027-03-25@riverside.example
    DTSTART:20270401T170000Z
    DTEND:20270401T183000Z
    SUMMARY:School council
    LOCATION:Main hall
    DESCRIPTION:Meets on the last Thursday of every month from 19:00 to 20:30 s
     tarting 28 January 2027\\, with 1 meeting moved and 1 meeting cancelled.
    STATUS:CONFIRMED
    END:VEVENT
    END:VCALENDAR

    """
  with_tool(() => {
    expect build("school", "2027-03-27", "2027-04-11") == CommandResult {}
    expect feed_lines("people/ann.ics").join("\n") == expected
    expect files_written() == 6
  })
}

test "a cancelled meeting stays in the feed, and says so" with scenarios {
  with_tool(() => {
    expect build("school", "2027-05-27", "2027-05-27") == CommandResult {}
    expect feed_lines("audiences/staff.ics").has("STATUS:CANCELLED")
    expect feed_lines("audiences/staff.ics").has("SUMMARY:Cancelled: School council")
  })
}

test "build reports an unmatched exception outside its dates, and still writes" with scenarios {
  with_tool(() => {
    write_file("plan", choir_with(" cancel 2030-01-01"))
    stderr = "plan:8: choir has no meeting to cancel on 2030-01-01: "
      + "the pattern doesn't give that date\n"
    expect build("plan") == CommandResult { exit_code: 1, stderr }
    expect written("audiences/singers.ics").count("BEGIN:VEVENT") == 52
  })
}

test "build reports every series' mistakes and skipped starts, in the order of the lines"
    with scenarios {
  with_tool(() => {
    write_file("plan", choir_with("""
        move 2027-03-25 to 2027-03-28 at 01:30 to 03:00
        cancel 2027-01-08
      series band: Band
        for singers
        meets every Sunday
        at 01:30 to 03:00
        starts 2027-01-01
        cancel 2027-03-28
        move 2027-01-04 to 2027-01-05
      """))
    stderr = """
      plan:3: choir: the clocks skip 01:30 on 2027-03-28, so it starts late
      plan:9: choir has no meeting to cancel on 2027-01-08: the pattern doesn't give that date
      plan:16: band has no meeting to move on 2027-01-04: the pattern doesn't give that date

      """
    expect build("plan") == CommandResult { exit_code: 1, stderr }
  })
}

test "bad input writes nothing" with scenarios {
  with_tool(() => {
    expect build("school", to: "2028-01-01") == CommandResult {
      exit_code: 2,
      stderr: "calfeeds: london only covers 2027-01-01 to 2027-12-31\n",
    }

    expect build("school", "2026-12-31").exit_code == 2
    expect build("school", "2027-02-01", "2027-01-01").stderr.contains("--to is before --from")
    expect build("london").exit_code == 2

    write_file("plan", school + "  move 2027-01-08 to 2027-12-31 at 23:00 to 01:00")
    expect build("plan") == CommandResult {
      exit_code: 2,
      stderr: "plan:51: briefing: the meeting on 2027-12-31 ends after the clock table does\n",
    }

    expect files_written() == 0
  })
}

test "a folder that can't be written exits with 3" with scenarios {
  with_tool(() => {
    write_file("site", "a file is in the way")
    expect build("school").exit_code == 3
  })
}

test "the feed of someone who has left the plan is reported, and not removed" with scenarios {
  with_tool(() => {
    write_file("plan", choir_with("person bo: Bo\n in singers"))
    expect build("plan") == CommandResult {}
    write_file("plan", choir_with(""))
    expect build("plan") == CommandResult {
      exit_code: 1,
      stderr: "calfeeds: site/people/bo.html is for nobody in the plan\n"
        + "calfeeds: site/people/bo.ics is for nobody in the plan\n",
    }

    expect written("people/bo.ics").contains("Bo")
  })
}

test "a leftover is a feed or a grid that's for nobody of its folder's kind" with scenarios {
  with_tool(() => {
    write_file("plan", choir_with(""))
    expect build("plan") == CommandResult {}
    for name in ["singers.ics", "notes.txt", "README"] { write_file("site/people/{name}", "") }
    expect build("plan") == CommandResult {
      exit_code: 1,
      stderr: "calfeeds: site/people/singers.ics is for nobody in the plan\n",
    }
  })
}

test "a skipped start is enough to exit with 1" with scenarios {
  with_tool(() => {
    write_file("plan", choir_with(" move 2027-03-25 to 2027-03-28 at 01:30 to 03:00"))
    expect build("plan").exit_code == 1
  })
}

test "a feed is stamped with the time of the run" with scenarios {
  with_tool(() => {
    minute = zone.format("%Y%m%dT%H%M", Clock.now())
    expect build("school", "2027-05-27", "2027-05-27") == CommandResult {}
    expect written("people/ann.ics").count("\r\nDTSTAMP:{minute}") == 1
  })
}

test "a feed escapes each text from the plan, and gives a place only if there is one"
    with scenarios {
  with_tool(() => {
    write_file("plan", choir_with("""
        from 2027-01-10 title Tea, cake
        from 2027-01-10 place Hall; yard
      person bo: Lee, Bo
        in singers
      """))
    expect build("plan", to: "2027-01-14") == CommandResult {}

    lines = feed_lines("people/bo.ics")
    expect lines.has(`X-WR-CALNAME:Test: Lee\, Bo`) and lines.has(`SUMMARY:Tea\, cake`)
    expect lines.filter(line => line.starts_with("LOCATION")) == [`LOCATION:Hall\; yard`]
  })
}

test "each reader gets a grid of their own meetings" with scenarios {
  with_tool(() => {
    expect build("school", to: "2027-01-31") == CommandResult {}
    expect written("audiences/staff.html").count("08:15–08:30 Staff briefing") == 7
    expect not written("audiences/parents.html").contains("briefing")
    expect written("people/ann.html").count("19:00–20:30 School council") == 1
  })
}

test "when the disk fails, each file is whole, and exit code 0 means that all are new"
    with scenarios {
  with_tool(() => {
    names = ["audiences/singers.ics", "audiences/singers.html"]
    write_file("plan", choir_with(""))
    expect build("plan", to: "2027-01-14") == CommandResult {}
    new_files = names.map(feed_lines)
    expect build("plan", to: "2027-01-07") == CommandResult {}
    old_files = names.map(feed_lines)

    simulate(() => {
      exit_code = build("plan", to: "2027-01-14").exit_code
      for at, name in names {
        lines = feed_lines(name)
        expect lines == new_files[at] or (exit_code != 0 and lines == old_files[at])
      }
    })
  })
}

const in_january = " place Library\n ends 2027-01-31"

const january_meets =
  "Choir: Meets every Thursday from 19:00 to 20:00 between 7 January 2027 and 31 January 2027"

const closure = "break snow: the closure\n dates 2027-01-11 to 2027-01-15"

test "a break stops a meeting whose room or hours were changed, and that's reported"
    with scenarios {
  change = each("in Main hall", "at 18:00 to 19:00", "at 19:00 to 20:00 in Library")
  with_tool(() => {
    write_file(
      "plan",
      choir_with("{in_january}\n move 2027-01-14 to 2027-01-14 {change}\n{closure}"),
    )
    stdout = "{january_meets}, except during the closure.\n"
    stderr = "plan:10: choir has no meeting to move on 2027-01-14: that's during the closure\n"
    expect run_command("check plan") == CommandResult { exit_code: 1, stdout, stderr }
    expect build("plan", "2027-01-10", "2027-02-10") == CommandResult { exit_code: 1, stderr }
    expect feed_lines("audiences/singers.ics").filter(line => line.starts_with("UID:"))
      == ["UID:choir_2027-01-21@test.example", "UID:choir_2027-01-28@test.example"]
    expect written("audiences/singers.html").contains("<td><b>14</b></td>")
  })
}

test "a change of room stands if the break is taken away, or doesn't apply" with scenarios {
  more = each("", "{closure}\n except choir")
  with_tool(() => {
    write_file(
      "plan",
      choir_with("{in_january}\n move 2027-01-14 to 2027-01-14 in Main hall\n{more}"),
    )
    stdout = "{january_meets}, with 1 meeting moved.\n"
    expect run_command("check plan") == CommandResult { stdout }
    expect build("plan", "2027-01-14", "2027-01-14") == CommandResult {}

    lines = feed_lines("audiences/singers.ics")
    expect lines.has("UID:choir_2027-01-14@test.example") and lines.has("LOCATION:Main hall")
  })
}

test "a move to another date outranks a break, and so does one that names nothing new"
    with scenarios {
  with_tool(() => {
    write_file("plan", choir_with("""
      {in_january}
        move 2027-01-14 to 2027-01-13 in Main hall
        move 2027-01-21 to 2027-01-21
      break snow: the closure
        dates 2027-01-11 to 2027-01-22
      """))
    stdout = "{january_meets}, except during the closure, with 2 meetings moved.\n"
    expect run_command("check plan") == CommandResult { stdout }
    expect build("plan", "2027-01-11", "2027-01-22") == CommandResult {}
    expect feed_lines("audiences/singers.ics").filter(line => line.starts_with("DTSTART:"))
      == ["DTSTART:20270113T190000Z", "DTSTART:20270121T190000Z"]
  })
}

test "build's grid says which days of a month it shows" with scenarios {
  with_tool(() => {
    write_file("plan", choir_with(in_january))
    expect build("plan", "2027-01-15", "2027-02-10") == CommandResult {}
    expect written("audiences/singers.html").count("Shows 15 to 31 January only.") == 1
    expect written("audiences/singers.html").count("Shows 1 to 10 February only.") == 1
  })
}

const spring_club = """
  series club: Club
    for parents
    meets every Thursday
    at 19:00 to 20:00
    starts 2027-01-07
    ends 2027-03-31
  """

test "check gives the events after the series, in the plan's order" with scenarios {
  with_tool(() => {
    write_file("plan", riverside_with("""
      event sports: Sports day
        for staff, parents
        dates 2027-07-02
      {spring_club}
      event concert: Spring concert
        for staff, parents
        dates 2027-03-18
        at 19:00 to 21:00
        place Main hall
      event trip: Year 6 trip
        for staff, parents
        dates 2027-06-07 to 2027-06-09
      event fair: Book fair
        for staff, parents
        dates 2027-05-04 to 2027-05-04
        at 15:00 to 16:30
        cancelled
      """))
    stdout = """
      Club: Meets every Thursday from 19:00 to 20:00 between 7 January 2027 and 31 March 2027.
      Sports day: On Friday 2 July 2027, all day.
      Spring concert: On Thursday 18 March 2027 from 19:00 to 21:00.
      Year 6 trip: From Monday 7 June 2027 to Wednesday 9 June 2027.
      Book fair: On Tuesday 4 May 2027 from 15:00 to 16:30 (cancelled).

      """
    expect run_command("check plan") == CommandResult { stdout }
  })
}

test "both commands refuse a wrong entry, and write nothing" with scenarios {
  (more, message) = each(
    (
      "event trip: Year 6 trip\n for staff, parents\n dates 2027-06-07 to 2027-06-09\n at 08:00 to 16:00",
      "7: an event of several days can't have 'at'",
    ),
    (
      "{spring_club}\nevent club: Club party\n for staff, parents\n dates 2027-03-19",
      "10: there's a series called 'club', so an event can't be",
    ),
    (
      "event end: The end\n for staff\n dates 9999-12-31",
      "6: an all-day entry has to end before 9999-12-31",
    ),
    (
      "break february: February half term\n dates 2027-02-15 to 2027-02-19\n shown to governors",
      "6: there's no audience called 'governors'",
    ),
  )
  with_tool(() => expect_refused(riverside_with(more), "{message}"))
}

test "both commands report an event in a break, whatever dates are published" with scenarios {
  with_tool(() => {
    write_file("plan", riverside_with("""
      break february: February half term
        dates 2027-02-15 to 2027-02-19
      event trip: Ski trip
        for staff, parents
        dates 2027-02-12 to 2027-02-15
      """))
    stdout = "Ski trip: From Friday 12 February 2027 to Monday 15 February 2027.\n"
    stderr = "plan:8: trip falls in February half term\n"
    expect run_command("check plan") == CommandResult { exit_code: 1, stdout, stderr }
    expect build("plan", "2027-06-01") == CommandResult { exit_code: 1, stderr }
  })
}

// The lines of a feed from its first event to its last.
fn event_lines(name: Str) -> List<Text> {
  lines = feed_lines(name)
  lines[5..lines.size - 2].list()
}

test "an all-day event is one entry in whole dates, if any of its days is published"
    with scenarios {
  (from, to) = each(("2027-12-01", "2027-12-30"), ("2027-12-31", "2027-12-31"))
  expected = """
    BEGIN:VEVENT
    UID:trip_event@riverside.example
    DTSTART;VALUE=DATE:20271230
    DTEND;VALUE=DATE:20280103
    TRANSP:TRANSPARENT
    SUMMARY:Ski trip
    LOCATION:The Alps
    DESCRIPTION:From Thursday 30 December 2027 to Sunday 2 January 2028.
    STATUS:CONFIRMED
    END:VEVENT
    """
  with_tool(() => {
    write_file("plan", riverside_with("""
      event trip: Ski trip
        for parents
        dates 2027-12-30 to 2028-01-02
        place The Alps
      """))
    expect build("plan", from, to) == CommandResult {}
    expect event_lines("audiences/parents.ics").join("\n") == expected
    expect not written("audiences/staff.{each("ics", "html")}").contains("trip")

    expect build("plan", to: "2027-12-29") == CommandResult {}
    expect not written("audiences/parents.ics").contains("trip")
  })
}

test "an all-day event may span every date but the last" with scenarios {
  with_tool(() => {
    write_file("plan", choir_with(gala("0000-01-01 to 9999-12-30", " cancelled")))
    expect build("plan", "2027-03-28", "2027-03-29") == CommandResult {}

    lines = feed_lines("audiences/singers.ics")
    expect lines.has("DTSTART;VALUE=DATE:00000101") and lines.has("DTEND;VALUE=DATE:99991231")
    expect lines.has("SUMMARY:Cancelled: Gala") and lines.has("STATUS:CANCELLED")
    expect written("audiences/singers.html").count("Gala") == 2
  })
}

test "an event whose start the clocks skip is late, and is reported" with scenarios {
  expected = """
    BEGIN:VEVENT
    UID:stars_event@riverside.example
    DTSTART:20270328T013000Z
    DTEND:20270328T023000Z
    SUMMARY:Stargazing
    DESCRIPTION:On Sunday 28 March 2027 from 01:30 to 02:30.
    STATUS:CONFIRMED
    END:VEVENT
    """
  with_tool(() => {
    write_file("plan", riverside_with("""
      event stars: Stargazing
        for staff, parents
        dates 2027-03-28
        at 01:30 to 02:30
      """))
    stderr = "plan:4: stars: the clocks skip 01:30 on 2027-03-28, so it starts late\n"
    expect build("plan", "2027-03-01", "2027-03-31") == CommandResult { exit_code: 1, stderr }
    expect event_lines("audiences/staff.ics").join("\n") == expected
    expect written("audiences/staff.html").contains("<b>28</b><p>02:30–03:30 Stargazing</p>")
    expect written("audiences/staff.html").contains("<ul></ul>")
  })
}

test "check says nothing of shown breaks and terms, or of events that no break is for"
    with scenarios {
  with_tool(() => {
    write_file("plan", riverside_with("""
      term spring: Spring term
        dates 2027-01-05 to 2027-03-26
        shown to parents
      break february: February half term
        dates 2027-02-15 to 2027-02-19
        except camp
        shown to staff, parents
      break tour: the tour
        dates 2027-04-05 to 2027-04-09
        only talk
      {spring_club}
      event camp: Holiday camp
        for staff, parents
        dates 2027-02-16
      event quiz: Quiz
        for staff, parents
        dates 2027-02-17
        cancelled
      event hunt: Egg hunt
        for staff, parents
        dates 2027-04-06
      event talk: Talk
        for staff, parents
        dates 2027-04-12
        at 18:00 to 19:00
      """))
    stdout = """
      Club: Meets every Thursday from 19:00 to 20:00 between 7 January 2027 and 31 March 2027, except during February half term.
      Holiday camp: On Tuesday 16 February 2027, all day.
      Quiz: On Wednesday 17 February 2027, all day (cancelled).
      Egg hunt: On Tuesday 6 April 2027, all day.
      Talk: On Monday 12 April 2027 from 18:00 to 19:00.

      """
    expect run_command("check plan") == CommandResult { stdout }
  })
}

test "a person gets each shown break and term date once, with no description" with scenarios {
  expected = """
    BEGIN:VEVENT
    UID:spring_ends@riverside.example
    DTSTART;VALUE=DATE:20270326
    DTEND;VALUE=DATE:20270327
    TRANSP:TRANSPARENT
    SUMMARY:Spring term ends
    STATUS:CONFIRMED
    END:VEVENT
    BEGIN:VEVENT
    UID:easter_break@riverside.example
    DTSTART;VALUE=DATE:20270327
    DTEND;VALUE=DATE:20270412
    TRANSP:TRANSPARENT
    SUMMARY:Easter holidays
    STATUS:CONFIRMED
    END:VEVENT
    BEGIN:VEVENT
    UID:tour_event@riverside.example
    DTSTART;VALUE=DATE:20270327
    DTEND;VALUE=DATE:20270403
    TRANSP:TRANSPARENT
    SUMMARY:Choir tour
    DESCRIPTION:From Saturday 27 March 2027 to Friday 2 April 2027.
    STATUS:CONFIRMED
    END:VEVENT
    """
  with_tool(() => {
    write_file(
      "london",
      "starts 2027-01-01 at +00:00\nchange 2027-03-28 01:00 to +01:00\nends 2027-03-31",
    )
    write_file("plan", riverside_with("""
      person ann: Ann Lee
        in staff, parents
      term spring: Spring term
        dates 2027-01-05 to 2027-03-26
        shown to staff, parents
      break easter: Easter holidays
        dates 2027-03-27 to 2027-04-11
        except tour
        shown to staff, parents
      {spring_club}
      event tour: Choir tour
        for staff, parents
        dates 2027-03-27 to 2027-04-02
      """))
    expect build("plan", "2027-03-01", "2027-03-31") == CommandResult {}
    expect event_lines("audiences/staff.ics").join("\n") == expected
    expect event_lines("people/ann.ics").join("\n").starts_with(expected)
    expect written("people/ann.ics").count("BEGIN:VEVENT") == 3 + 4
  })
}

fn spring_choir_sentence(counts: Str, range: Str = "starting 5 January 2027") -> Text {
  "Choir: Meets every other Tuesday from 17:30 to 18:30 {range}, only during Spring term, "
    + "except during February half term, with {counts}.\n"
}

test "a sentence counts the extra meetings ahead of the moved and the cancelled" with scenarios {
  (more, counts) = each(
    (" also 2027-03-13\n also 2027-03-17 at 18:00 to 20:00 in Main hall", "2 extra meetings"),
    (
      " move 2027-03-13 to 2027-03-14\n also 2027-03-13\n also 2027-03-17 in Main hall\n"
        + " cancel 2027-03-17",
      "2 extra meetings, 1 meeting moved and 1 meeting cancelled",
    ),
    (
      " also 2027-02-17 at 10:00 to 12:00\n move 2027-02-17 to 2027-02-17",
      "1 extra meeting and 1 meeting moved",
    ),
  )
  with_tool(() => {
    write_file("plan", spring_choir_with(more))
    expect run_command("check plan") == CommandResult { stdout: spring_choir_sentence(counts) }
  })
}

test "extra meetings before the start and after the end are held, and leave the sentence's dates"
    with scenarios {
  with_tool(() => {
    write_file("plan", spring_choir_with(" ends 2027-03-26\n also 2027-01-02\n also 2027-03-30"))
    stdout = spring_choir_sentence("2 extra meetings", "between 5 January 2027 and 26 March 2027")
    expect run_command("check plan") == CommandResult { stdout }
    expect build("plan") == CommandResult {}

    lines = feed_lines("audiences/parents.ics")
    expect lines.has("DTSTART:20270102T173000Z") and lines.has("DTSTART:20270330T163000Z")
    expect written("audiences/parents.html").count("17:30–18:30 Choir <i>(extra)</i>") == 2
  })
}

test "a series may have extra meetings alone" with scenarios {
  with_tool(() => {
    write_file("plan", spring_choir_with(" ends 2027-01-11\n also 2027-01-09", "2027-01-06"))
    expect run_command("check plan")
      == CommandResult { stdout: "Choir: Has no regular meetings, with 1 extra meeting.\n" }
  })
}

test "both commands report an extra meeting that a break stops, whatever dates are published"
    with scenarios {
  with_tool(() => {
    write_file("plan", spring_choir_with(" also 2027-02-17\n also 2027-03-13"))
    stdout = spring_choir_sentence("1 extra meeting")
    stderr = "plan:13: choir has no extra meeting on 2027-02-17: that's during February half term\n"
    expect run_command("check plan") == CommandResult { exit_code: 1, stdout, stderr }
    expect build("plan", each("2027-01-01", "2027-03-01")) == CommandResult { exit_code: 1, stderr }
    expect feed_lines("audiences/parents.ics").filter(line => line.contains("_extra@"))
      == ["UID:choir_2027-03-13_extra@riverside.example"]
  })
}

test "both commands refuse an extra meeting whose date is taken, and write nothing" with scenarios {
  (more, message) = each(
    (
      " cancel 2027-01-19\n also 2027-01-19 at 10:00 to 11:00",
      "2027-01-19 already names a regular meeting of choir",
    ),
    (
      " also 2027-03-13\n also 2027-03-13 at 10:00 to 11:00",
      "line 13 already adds an extra meeting on 2027-03-13",
    ),
  )
  with_tool(() => expect_refused(spring_choir_with(more), "14: {message}"))
}

const choir_meets = "Choir: Meets every Thursday from 19:00 to 20:00 starting 7 January 2027"

test "both commands refuse hours that follow a place or a title, and write nothing" with scenarios {
  after_place = "hours can't follow a place: put them before 'in', or on a 'from' line of their own"
  after_title = "hours can't follow a title: put them on a 'from' line of their own"
  (line, message) = each(
    (" also 2027-03-13 in Main hall at 18.00 to 20.00", after_place),
    (" also 2027-03-13 in Main hall at 6pm", after_place),
    (" also 2027-03-13 in Main hall from 18:00", after_place),
    (" also 2027-03-13 in Main hall at\u{a0}18:00 to 20:00", after_place),
    (" move 2027-03-11 to 2027-03-12 in Main hall From\u{a0}6 PM", after_place),
    (" from 2027-03-10 title Senior choir at 18:00 to 19:00", after_title),
  )
  with_tool(() => expect_refused(choir_with(line), "8: {message}"))
}

test "a place may have a number that's no time, or a time that comes after the hours"
    with scenarios {
  with_tool(() => {
    write_file("plan", choir_with("""
        also 2027-03-06 in Room 2.14
        also 2027-03-13 at 18:00 to 20:00 in Gate at 5.45pm
        from 2027-04-01 place The hall at 10 Amber Road
        move 2027-03-11 to 2027-03-18
        move 2027-03-18 to 2027-03-11
        move 2027-02-04 to 2027-02-11 at 17:00 to 18:00
        cancel 2027-02-11
      """))
    stdout = "{choir_meets}, with 2 extra meetings, 3 meetings moved and 1 meeting cancelled.\n"
    expect run_command("check plan") == CommandResult { stdout }
  })
}

test "both commands report a move onto another meeting's date and start, whatever dates are published"
    with scenarios {
  (more, counts, report) = each(
    (
      " move 2027-03-11 to 2027-03-18\n cancel 2027-03-18",
      "1 meeting moved and 1 meeting cancelled",
      "8: choir is listed more than once at 19:00 on 2027-03-18",
    ),
    (
      " move 2027-03-11 to 2027-03-18",
      "1 meeting moved",
      "8: choir is listed more than once at 19:00 on 2027-03-18",
    ),
    (
      " also 2027-03-13 at 10:00 to 12:00\n move 2027-03-11 to 2027-03-13 at 10:00 to 11:00 in Main hall",
      "1 extra meeting and 1 meeting moved",
      "9: choir is listed more than once at 10:00 on 2027-03-13",
    ),
  )
  with_tool(() => {
    write_file("plan", choir_with(more))
    (stdout, stderr) = ("{choir_meets}, with {counts}.\n", "plan:{report}\n")
    expect run_command("check plan") == CommandResult { exit_code: 1, stdout, stderr }
    expect build("plan", to: "2027-01-31") == CommandResult { exit_code: 1, stderr }

    // Both meetings are still published.
    expect build("plan", "2027-03-11", "2027-03-18") == CommandResult { exit_code: 1, stderr }
    starts = feed_lines("audiences/singers.ics").filter(line => line.starts_with("DTSTART:"))
    expect starts[0] == starts[1]
  })
}

test "a line separator in a plan or a clock table is refused, even in a comment" with scenarios {
  separator = each("\u{2028}", "\u{2029}")
  before = each(" # The hall is booked.", " place Main hall")
  message = "this line has a line separator in it"
  with_tool(() => {
    expect_refused(choir_with("{before}{separator}  cancel 2027-03-18"), "8: {message}")

    write_file("plan", choir_with(""))
    write_file("london", london.replace("change 2027-03", "# Spring{separator}change 2027-03"))
    expect build("plan") == CommandResult { exit_code: 2, stderr: "london:2: {message}\n" }
    expect files_written() == 0
  })
}

test "a sentence for a late day every few months counts the months that lack it too"
    with scenarios {
  with_tool(() => {
    write_file(
      "plan",
      riverside_with(
        [
          ("audit: Audit", "day 31 every other month"),
          ("board: Board", "day 30 every 3 months"),
          ("close: Close", "day 31 monthly"),
        ]
          .map(((heading, pattern)) => {
            "series {heading}\n for parents\n meets {pattern}\n at 19:00 to 20:00\n starts 2027-01-07"
          })
          .join("\n")
      ),
    )
    stdout = """
      Audit: Meets on the 31st of every other month (if it has one) from 19:00 to 20:00 starting 31 January 2027.
      Board: Meets on the 30th of every 3rd month (if it has one) from 19:00 to 20:00 starting 30 January 2027.
      Close: Meets on the 31st of every month that has one from 19:00 to 20:00 starting 31 January 2027.

      """
    expect run_command("check plan") == CommandResult { stdout }
  })
}
