// Runs the real main on a simulated machine, for the tests in commands/.
import zone
import server/scenarios { CommandResult, read_file, run_command, write_file }
import ./helpers { choir_with, gala, london, riverside_with, school, spring_choir_with }
import ./commands/samples {
  choir_meets, closure, in_january, january_meets, spring_choir_sentence, spring_club,
}

pub fn with_tool(scene: fn()) {
  scenarios.run(main, autostart: false, files: [("school", school), ("london", london)], scene)
}

test "check reports an exception that matches nothing, and exits with 1" with scenarios {
  with_tool(() => {
    write_file("plan", choir_with(" cancel 2027-01-08"))
    expect run_command("check plan") == CommandResult {
      exit_code: 1,
      stdout: "Choir: Meets every Thursday from 19:00 to 20:00 starting 7 January 2027.\n",
      stderr: "plan:8: choir has no meeting to cancel on 2027-01-08: "
        + "the pattern doesn't give that date\n",
    }
  })
}

pub fn build(plan: Str, from: Str = "2027-01-01", to: Str = "2027-12-31") -> CommandResult {
  run_command("build {plan} --clock london --from {from} --to {to} --out site")
}

pub fn written(name: Str) -> Text { read_file("site/{name}") else panic("{name} wasn't written") }

// Leaves out the time of the run.
pub fn feed_lines(name: Str) -> List<Text> {
  written(name)
    .split_text("\r\n")
    .filter(line => not line.starts_with("DTSTAMP:"))
    .map(line => "{line}")
}

// The lines of a feed from its first event to its last.
pub fn event_lines(name: Str) -> List<Text> {
  lines = feed_lines(name)
  lines[5..lines.size - 2].list()
}

// The number of feeds and grids on the whole disk.
pub fn files_written() -> Int {
  scenarios.count_files_containing("BEGIN:VCALENDAR") + scenarios.count_files_containing("<html")
}

// Expects both commands to refuse the plan with this "LINE: MESSAGE", and to write nothing.
pub fn expect_refused(plan: Str, mistake: Str) {
  write_file("plan", plan)
  refused = CommandResult { exit_code: 2, stderr: "plan:{mistake}\n" }
  expect run_command("check plan") == refused
  expect build("plan") == refused
  expect files_written() == 0
}

test "build writes a whole feed" with scenarios {
  expected = """
    BEGIN:VCALENDAR
    VERSION:2.0
    PRODID:-//calfeeds//EN
    METHOD:PUBLISH
    X-WR-CALNAME:Riverside School: Ann Lee
    BEGIN:VEVENT
    UID:council_2027-03-25@riverside.example
    DTSTART:20270401T170000Z
    DTEND:20270401T183000Z
    SUMMARY:School council
    LOCATION:Main hall
    DESCRIPTION:Meets on the last Thursday of every month from 19:00 to 20:30 s
     tarting 28 January 2027\\, with 1 meeting moved and 1 meeting cancelled.
    STATUS:CONFIRMED
    END:VEVENT
    END:VCALENDAR

    """
  with_tool(() => {
    expect build("school", "2027-03-27", "2027-04-11") == CommandResult {}
    expect feed_lines("people/ann.ics").join("\n") == expected
    expect files_written() == 6
  })
}

test "a cancelled meeting stays in the feed, and says so" with scenarios {
  with_tool(() => {
    expect build("school", "2027-05-27", "2027-05-27") == CommandResult {}
    expect feed_lines("audiences/staff.ics").has("STATUS:CANCELLED")
    expect feed_lines("audiences/staff.ics").has("SUMMARY:Cancelled: School council")
  })
}

test "build reports an unmatched exception outside its dates, and still writes" with scenarios {
  with_tool(() => {
    write_file("plan", choir_with(" cancel 2030-01-01"))
    stderr = "plan:8: choir has no meeting to cancel on 2030-01-01: "
      + "the pattern doesn't give that date\n"
    expect build("plan") == CommandResult { exit_code: 1, stderr }
    expect written("audiences/singers.ics").count("BEGIN:VEVENT") == 52
  })
}

test "build reports every series' mistakes and skipped starts, in the order of the lines"
    with scenarios {
  with_tool(() => {
    write_file("plan", choir_with("""
        move 2027-03-25 to 2027-03-28 at 01:30 to 03:00
        cancel 2027-01-08
      series band: Band
        for singers
        meets every Sunday
        at 01:30 to 03:00
        starts 2027-01-01
        cancel 2027-03-28
        move 2027-01-04 to 2027-01-05
      """))
    stderr = """
      plan:3: choir: the clocks skip 01:30 on 2027-03-28, so it starts late
      plan:9: choir has no meeting to cancel on 2027-01-08: the pattern doesn't give that date
      plan:16: band has no meeting to move on 2027-01-04: the pattern doesn't give that date

      """
    expect build("plan") == CommandResult { exit_code: 1, stderr }
  })
}

test "a folder that can't be written exits with 3" with scenarios {
  with_tool(() => {
    write_file("site", "a file is in the way")
    expect build("school").exit_code == 3
  })
}

test "the feed of someone who has left the plan is reported, and not removed" with scenarios {
  with_tool(() => {
    write_file("plan", choir_with("person bo: Bo\n in singers"))
    expect build("plan") == CommandResult {}
    write_file("plan", choir_with(""))
    expect build("plan") == CommandResult {
      exit_code: 1,
      stderr: "calfeeds: site/people/bo.html is for nobody in the plan\n"
        + "calfeeds: site/people/bo.ics is for nobody in the plan\n",
    }

    expect written("people/bo.ics").contains("Bo")
  })
}

test "a leftover is a feed or a grid that's for nobody of its folder's kind" with scenarios {
  with_tool(() => {
    write_file("plan", choir_with(""))
    expect build("plan") == CommandResult {}
    for name in ["singers.ics", "notes.txt", "README"] { write_file("site/people/{name}", "") }
    expect build("plan") == CommandResult {
      exit_code: 1,
      stderr: "calfeeds: site/people/singers.ics is for nobody in the plan\n",
    }
  })
}

test "a skipped start is enough to exit with 1" with scenarios {
  with_tool(() => {
    write_file("plan", choir_with(" move 2027-03-25 to 2027-03-28 at 01:30 to 03:00"))
    expect build("plan").exit_code == 1
  })
}

test "a feed is stamped with the time of the run" with scenarios {
  with_tool(() => {
    minute = zone.format("%Y%m%dT%H%M", Clock.now())
    expect build("school", "2027-05-27", "2027-05-27") == CommandResult {}
    expect written("people/ann.ics").count("\r\nDTSTAMP:{minute}") == 1
  })
}

test "a feed escapes each text from the plan, and gives a place only if there is one"
    with scenarios {
  with_tool(() => {
    write_file("plan", choir_with("""
        from 2027-01-10 title Tea, cake
        from 2027-01-10 place Hall; yard
      person bo: Lee, Bo
        in singers
      """))
    expect build("plan", to: "2027-01-14") == CommandResult {}

    lines = feed_lines("people/bo.ics")
    expect lines.has(`X-WR-CALNAME:Test: Lee\, Bo`) and lines.has(`SUMMARY:Tea\, cake`)
    expect lines.filter(line => line.starts_with("LOCATION")) == [`LOCATION:Hall\; yard`]
  })
}

test "each reader gets a grid of their own meetings" with scenarios {
  with_tool(() => {
    expect build("school", to: "2027-01-31") == CommandResult {}
    expect written("audiences/staff.html").count("08:15–08:30 Staff briefing") == 7
    expect not written("audiences/parents.html").contains("briefing")
    expect written("people/ann.html").count("19:00–20:30 School council") == 1
  })
}

test "when the disk fails, each file is whole, and exit code 0 means that all are new"
    with scenarios {
  with_tool(() => {
    names = ["audiences/singers.ics", "audiences/singers.html"]
    write_file("plan", choir_with(""))
    expect build("plan", to: "2027-01-14") == CommandResult {}
    new_files = names.map(feed_lines)
    expect build("plan", to: "2027-01-07") == CommandResult {}
    old_files = names.map(feed_lines)

    simulate(() => {
      exit_code = build("plan", to: "2027-01-14").exit_code
      for at, name in names {
        lines = feed_lines(name)
        expect lines == new_files[at] or (exit_code != 0 and lines == old_files[at])
      }
    })
  })
}

test "a break stops a meeting whose room or hours were changed, and that's reported"
    with scenarios {
  change = each("in Main hall", "at 18:00 to 19:00", "at 19:00 to 20:00 in Library")
  with_tool(() => {
    write_file(
      "plan",
      choir_with("{in_january}\n move 2027-01-14 to 2027-01-14 {change}\n{closure}"),
    )
    stdout = "{january_meets}, except during the closure.\n"
    stderr = "plan:10: choir has no meeting to move on 2027-01-14: that's during the closure\n"
    expect run_command("check plan") == CommandResult { exit_code: 1, stdout, stderr }
    expect build("plan", "2027-01-10", "2027-02-10") == CommandResult { exit_code: 1, stderr }
    expect feed_lines("audiences/singers.ics").filter(line => line.starts_with("UID:"))
      == ["UID:choir_2027-01-21@test.example", "UID:choir_2027-01-28@test.example"]
    expect written("audiences/singers.html").contains("<td><b>14</b></td>")
  })
}

test "a change of room stands if the break is taken away, or doesn't apply" with scenarios {
  more = each("", "{closure}\n except choir")
  with_tool(() => {
    write_file(
      "plan",
      choir_with("{in_january}\n move 2027-01-14 to 2027-01-14 in Main hall\n{more}"),
    )
    stdout = "{january_meets}, with 1 meeting moved.\n"
    expect run_command("check plan") == CommandResult { stdout }
    expect build("plan", "2027-01-14", "2027-01-14") == CommandResult {}

    lines = feed_lines("audiences/singers.ics")
    expect lines.has("UID:choir_2027-01-14@test.example") and lines.has("LOCATION:Main hall")
  })
}

test "a move to another date outranks a break, and so does one that names nothing new"
    with scenarios {
  with_tool(() => {
    write_file("plan", choir_with("""
      {in_january}
        move 2027-01-14 to 2027-01-13 in Main hall
        move 2027-01-21 to 2027-01-21
      break snow: the closure
        dates 2027-01-11 to 2027-01-22
      """))
    stdout = "{january_meets}, except during the closure, with 2 meetings moved.\n"
    expect run_command("check plan") == CommandResult { stdout }
    expect build("plan", "2027-01-11", "2027-01-22") == CommandResult {}
    expect feed_lines("audiences/singers.ics").filter(line => line.starts_with("DTSTART:"))
      == ["DTSTART:20270113T190000Z", "DTSTART:20270121T190000Z"]
  })
}

test "build's grid says which days of a month it shows" with scenarios {
  with_tool(() => {
    write_file("plan", choir_with(in_january))
    expect build("plan", "2027-01-15", "2027-02-10") == CommandResult {}
    expect written("audiences/singers.html").count("Shows 15 to 31 January only.") == 1
    expect written("audiences/singers.html").count("Shows 1 to 10 February only.") == 1
  })
}

test "both commands report an event in a break, whatever dates are published" with scenarios {
  with_tool(() => {
    write_file("plan", riverside_with("""
      break february: February half term
        dates 2027-02-15 to 2027-02-19
      event trip: Ski trip
        for staff, parents
        dates 2027-02-12 to 2027-02-15
      """))
    stdout = "Ski trip: From Friday 12 February 2027 to Monday 15 February 2027.\n"
    stderr = "plan:8: trip falls in February half term\n"
    expect run_command("check plan") == CommandResult { exit_code: 1, stdout, stderr }
    expect build("plan", "2027-06-01") == CommandResult { exit_code: 1, stderr }
  })
}

test "an all-day event is one entry in whole dates, if any of its days is published"
    with scenarios {
  (from, to) = each(("2027-12-01", "2027-12-30"), ("2027-12-31", "2027-12-31"))
  expected = """
    BEGIN:VEVENT
    UID:trip_event@riverside.example
    DTSTART;VALUE=DATE:20271230
    DTEND;VALUE=DATE:20280103
    TRANSP:TRANSPARENT
    SUMMARY:Ski trip
    LOCATION:The Alps
    DESCRIPTION:From Thursday 30 December 2027 to Sunday 2 January 2028.
    STATUS:CONFIRMED
    END:VEVENT
    """
  with_tool(() => {
    write_file("plan", riverside_with("""
      event trip: Ski trip
        for parents
        dates 2027-12-30 to 2028-01-02
        place The Alps
      """))
    expect build("plan", from, to) == CommandResult {}
    expect event_lines("audiences/parents.ics").join("\n") == expected
    expect not written("audiences/staff.{each("ics", "html")}").contains("trip")

    expect build("plan", to: "2027-12-29") == CommandResult {}
    expect not written("audiences/parents.ics").contains("trip")
  })
}

test "an all-day event may span every date but the last" with scenarios {
  with_tool(() => {
    write_file("plan", choir_with(gala("0000-01-01 to 9999-12-30", " cancelled")))
    expect build("plan", "2027-03-28", "2027-03-29") == CommandResult {}

    lines = feed_lines("audiences/singers.ics")
    expect lines.has("DTSTART;VALUE=DATE:00000101") and lines.has("DTEND;VALUE=DATE:99991231")
    expect lines.has("SUMMARY:Cancelled: Gala") and lines.has("STATUS:CANCELLED")
    expect written("audiences/singers.html").count("Gala") == 2
  })
}

test "an event whose start the clocks skip is late, and is reported" with scenarios {
  expected = """
    BEGIN:VEVENT
    UID:stars_event@riverside.example
    DTSTART:20270328T013000Z
    DTEND:20270328T023000Z
    SUMMARY:Stargazing
    DESCRIPTION:On Sunday 28 March 2027 from 01:30 to 02:30.
    STATUS:CONFIRMED
    END:VEVENT
    """
  with_tool(() => {
    write_file("plan", riverside_with("""
      event stars: Stargazing
        for staff, parents
        dates 2027-03-28
        at 01:30 to 02:30
      """))
    stderr = "plan:4: stars: the clocks skip 01:30 on 2027-03-28, so it starts late\n"
    expect build("plan", "2027-03-01", "2027-03-31") == CommandResult { exit_code: 1, stderr }
    expect event_lines("audiences/staff.ics").join("\n") == expected
    expect written("audiences/staff.html").contains("<b>28</b><p>02:30–03:30 Stargazing</p>")
    expect written("audiences/staff.html").contains("<ul></ul>")
  })
}

test "a person gets each shown break and term date once, with no description" with scenarios {
  expected = """
    BEGIN:VEVENT
    UID:spring_ends@riverside.example
    DTSTART;VALUE=DATE:20270326
    DTEND;VALUE=DATE:20270327
    TRANSP:TRANSPARENT
    SUMMARY:Spring term ends
    STATUS:CONFIRMED
    END:VEVENT
    BEGIN:VEVENT
    UID:easter_break@riverside.example
    DTSTART;VALUE=DATE:20270327
    DTEND;VALUE=DATE:20270412
    TRANSP:TRANSPARENT
    SUMMARY:Easter holidays
    STATUS:CONFIRMED
    END:VEVENT
    BEGIN:VEVENT
    UID:tour_event@riverside.example
    DTSTART;VALUE=DATE:20270327
    DTEND;VALUE=DATE:20270403
    TRANSP:TRANSPARENT
    SUMMARY:Choir tour
    DESCRIPTION:From Saturday 27 March 2027 to Friday 2 April 2027.
    STATUS:CONFIRMED
    END:VEVENT
    """
  with_tool(() => {
    write_file(
      "london",
      "starts 2027-01-01 at +00:00\nchange 2027-03-28 01:00 to +01:00\nends 2027-03-31",
    )
    write_file("plan", riverside_with("""
      person ann: Ann Lee
        in staff, parents
      term spring: Spring term
        dates 2027-01-05 to 2027-03-26
        shown to staff, parents
      break easter: Easter holidays
        dates 2027-03-27 to 2027-04-11
        except tour
        shown to staff, parents
      {spring_club}
      event tour: Choir tour
        for staff, parents
        dates 2027-03-27 to 2027-04-02
      """))
    expect build("plan", "2027-03-01", "2027-03-31") == CommandResult {}
    expect event_lines("audiences/staff.ics").join("\n") == expected
    expect event_lines("people/ann.ics").join("\n").starts_with(expected)
    expect written("people/ann.ics").count("BEGIN:VEVENT") == 3 + 4
  })
}

test "extra meetings before the start and after the end are held, and leave the sentence's dates"
    with scenarios {
  with_tool(() => {
    write_file("plan", spring_choir_with(" ends 2027-03-26\n also 2027-01-02\n also 2027-03-30"))
    stdout = spring_choir_sentence("2 extra meetings", "between 5 January 2027 and 26 March 2027")
    expect run_command("check plan") == CommandResult { stdout }
    expect build("plan") == CommandResult {}

    lines = feed_lines("audiences/parents.ics")
    expect lines.has("DTSTART:20270102T173000Z") and lines.has("DTSTART:20270330T163000Z")
    expect written("audiences/parents.html").count("17:30–18:30 Choir <i>(extra)</i>") == 2
  })
}

test "both commands report an extra meeting that a break stops, whatever dates are published"
    with scenarios {
  with_tool(() => {
    write_file("plan", spring_choir_with(" also 2027-02-17\n also 2027-03-13"))
    stdout = spring_choir_sentence("1 extra meeting")
    stderr = "plan:13: choir has no extra meeting on 2027-02-17: that's during February half term\n"
    expect run_command("check plan") == CommandResult { exit_code: 1, stdout, stderr }
    expect build("plan", each("2027-01-01", "2027-03-01")) == CommandResult { exit_code: 1, stderr }
    expect feed_lines("audiences/parents.ics").filter(line => line.contains("_extra@"))
      == ["UID:choir_2027-03-13_extra@riverside.example"]
  })
}

test "both commands report a move onto another meeting's date and start, whatever dates are published"
    with scenarios {
  (more, counts, report) = each(
    (
      " move 2027-03-11 to 2027-03-18\n cancel 2027-03-18",
      "1 meeting moved and 1 meeting cancelled",
      "8: choir is listed more than once at 19:00 on 2027-03-18",
    ),
    (
      " move 2027-03-11 to 2027-03-18",
      "1 meeting moved",
      "8: choir is listed more than once at 19:00 on 2027-03-18",
    ),
    (
      " also 2027-03-13 at 10:00 to 12:00\n move 2027-03-11 to 2027-03-13 at 10:00 to 11:00 in Main hall",
      "1 extra meeting and 1 meeting moved",
      "9: choir is listed more than once at 10:00 on 2027-03-13",
    ),
  )
  with_tool(() => {
    write_file("plan", choir_with(more))
    (stdout, stderr) = ("{choir_meets}, with {counts}.\n", "plan:{report}\n")
    expect run_command("check plan") == CommandResult { exit_code: 1, stdout, stderr }
    expect build("plan", to: "2027-01-31") == CommandResult { exit_code: 1, stderr }

    // Both meetings are still published.
    expect build("plan", "2027-03-11", "2027-03-18") == CommandResult { exit_code: 1, stderr }
    starts = feed_lines("audiences/singers.ics").filter(line => line.starts_with("DTSTART:"))
    expect starts[0] == starts[1]
  })
}
