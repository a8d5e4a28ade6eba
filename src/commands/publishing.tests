// What `build` puts in the feeds and the grids.
import zone
import server/scenarios { CommandResult, run_command, write_file }
import ../helpers { choir_with, gala, riverside_with, spring_choir_with }
import ../main { build, vevent_lines, feed_lines, files_written, with_tool, written }
import ./samples { closure, in_january, january_meets, spring_choir_sentence, spring_club }

test "build writes a whole feed" with scenarios {
  expected = """
    BEGIN:VCALENDAR
    VERSION:2.0
    PRODID:-//calfeeds//EN
    METHOD:PUBLISH
    X-WR-CALNAME:Riverside School: Ann Lee
    BEGIN:VEVENT
    UID:council_2027-03-25@riverside.example
    DTSTART:20270401T170000Z
    DTEND:20270401T183000Z
    SUMMARY:School council
    LOCATION:Main hall
    DESCRIPTION:Meets on the last Thursday of every month from 19:00 to 20:30 s
     tarting 28 January 2027\\, with 1 meeting moved and 1 meeting cancelled.
    STATUS:CONFIRMED
    END:VEVENT
    END:VCALENDAR

    """
  with_tool(() => {
    expect build("school", "2027-03-27", "2027-04-11") == CommandResult {}
    expect feed_lines("people/ann.ics").join("\n") == expected
    expect files_written() == 6
  })
}

test "a feed is stamped with the time of the run" with scenarios {
  with_tool(() => {
    minute = zone.format("%Y%m%dT%H%M", Clock.now())
    expect build("school", "2027-05-27", "2027-05-27") == CommandResult {}
    expect written("people/ann.ics").count("\r\nDTSTAMP:{minute}") == 1
  })
}

test "a feed escapes each text from the plan, and gives a place only if there is one"
    with scenarios {
  with_tool(() => {
    write_file("plan", choir_with("""
        from 2027-01-10 title Tea, cake
        from 2027-01-10 place Hall; yard
      person bo: Lee, Bo
        in singers
      """))
    expect build("plan", to: "2027-01-14") == CommandResult {}

    lines = feed_lines("people/bo.ics")
    expect lines.has(`X-WR-CALNAME:Test: Lee\, Bo`) and lines.has(`SUMMARY:Tea\, cake`)
    expect lines.filter(line => line.starts_with("LOCATION")) == [`LOCATION:Hall\; yard`]
  })
}

test "a cancelled meeting stays in the feed, and says so" with scenarios {
  with_tool(() => {
    expect build("school", "2027-05-27", "2027-05-27") == CommandResult {}
    expect feed_lines("audiences/staff.ics").has("STATUS:CANCELLED")
    expect feed_lines("audiences/staff.ics").has("SUMMARY:Cancelled: School council")
  })
}

test "a change of room stands if the break is taken away, or doesn't apply" with scenarios {
  more = each("", "{closure}\n except choir")
  with_tool(() => {
    write_file(
      "plan",
      choir_with("{in_january}\n move 2027-01-14 to 2027-01-14 in Main hall\n{more}"),
    )
    stdout = "{january_meets}, with 1 meeting moved.\n"
    expect run_command("check plan") == CommandResult { stdout }
    expect build("plan", "2027-01-14", "2027-01-14") == CommandResult {}

    lines = feed_lines("audiences/singers.ics")
    expect lines.has("UID:choir_2027-01-14@test.example") and lines.has("LOCATION:Main hall")
  })
}

test "a move to another date outranks a break, and so does one that names nothing new"
    with scenarios {
  with_tool(() => {
    write_file("plan", choir_with("""
      {in_january}
        move 2027-01-14 to 2027-01-13 in Main hall
        move 2027-01-21 to 2027-01-21
      break snow: the closure
        dates 2027-01-11 to 2027-01-22
      """))
    stdout = "{january_meets}, except during the closure, with 2 meetings moved.\n"
    expect run_command("check plan") == CommandResult { stdout }
    expect build("plan", "2027-01-11", "2027-01-22") == CommandResult {}
    expect feed_lines("audiences/singers.ics").filter(line => line.starts_with("DTSTART:"))
      == ["DTSTART:20270113T190000Z", "DTSTART:20270121T190000Z"]
  })
}

test "extra meetings before the start and after the end are held, and leave the sentence's dates"
    with scenarios {
  with_tool(() => {
    write_file("plan", spring_choir_with(" ends 2027-03-26\n also 2027-01-02\n also 2027-03-30"))
    stdout = spring_choir_sentence("2 extra meetings", "between 5 January 2027 and 26 March 2027")
    expect run_command("check plan") == CommandResult { stdout }
    expect build("plan") == CommandResult {}

    lines = feed_lines("audiences/parents.ics")
    expect lines.has("DTSTART:20270102T173000Z") and lines.has("DTSTART:20270330T163000Z")
    expect written("audiences/parents.html").count("17:30–18:30 Choir <i>(extra)</i>") == 2
  })
}

test "an all-day event is one entry in whole dates, if any of its days is published"
    with scenarios {
  (from, to) = each(("2027-12-01", "2027-12-30"), ("2027-12-31", "2027-12-31"))
  expected = """
    BEGIN:VEVENT
    UID:trip_event@riverside.example
    DTSTART;VALUE=DATE:20271230
    DTEND;VALUE=DATE:20280103
    TRANSP:TRANSPARENT
    SUMMARY:Ski trip
    LOCATION:The Alps
    DESCRIPTION:From Thursday 30 December 2027 to Sunday 2 January 2028.
    STATUS:CONFIRMED
    END:VEVENT
    """
  with_tool(() => {
    write_file("plan", riverside_with("""
      event trip: Ski trip
        for parents
        dates 2027-12-30 to 2028-01-02
        place The Alps
      """))
    expect build("plan", from, to) == CommandResult {}
    expect vevent_lines("audiences/parents.ics").join("\n") == expected
    expect not written("audiences/staff.{each("ics", "html")}").contains("trip")

    expect build("plan", to: "2027-12-29") == CommandResult {}
    expect not written("audiences/parents.ics").contains("trip")
  })
}

test "an all-day event may span every date but the last" with scenarios {
  with_tool(() => {
    write_file("plan", choir_with(gala("0000-01-01 to 9999-12-30", " cancelled")))
    expect build("plan", "2027-03-28", "2027-03-29") == CommandResult {}

    lines = feed_lines("audiences/singers.ics")
    expect lines.has("DTSTART;VALUE=DATE:00000101") and lines.has("DTEND;VALUE=DATE:99991231")
    expect lines.has("SUMMARY:Cancelled: Gala") and lines.has("STATUS:CANCELLED")
    expect written("audiences/singers.html").count("Gala") == 2
  })
}

test "a person gets each shown break and term date once, with no description" with scenarios {
  expected = """
    BEGIN:VEVENT
    UID:spring_ends@riverside.example
    DTSTART;VALUE=DATE:20270326
    DTEND;VALUE=DATE:20270327
    TRANSP:TRANSPARENT
    SUMMARY:Spring term ends
    STATUS:CONFIRMED
    END:VEVENT
    BEGIN:VEVENT
    UID:easter_break@riverside.example
    DTSTART;VALUE=DATE:20270327
    DTEND;VALUE=DATE:20270412
    TRANSP:TRANSPARENT
    SUMMARY:Easter holidays
    STATUS:CONFIRMED
    END:VEVENT
    BEGIN:VEVENT
    UID:tour_event@riverside.example
    DTSTART;VALUE=DATE:20270327
    DTEND;VALUE=DATE:20270403
    TRANSP:TRANSPARENT
    SUMMARY:Choir tour
    DESCRIPTION:From Saturday 27 March 2027 to Friday 2 April 2027.
    STATUS:CONFIRMED
    END:VEVENT
    """
  with_tool(() => {
    write_file(
      "london",
      "starts 2027-01-01 at +00:00\nchange 2027-03-28 01:00 to +01:00\nends 2027-03-31",
    )
    write_file("plan", riverside_with("""
      person ann: Ann Lee
        in staff, parents
      term spring: Spring term
        dates 2027-01-05 to 2027-03-26
        shown to staff, parents
      break easter: Easter holidays
        dates 2027-03-27 to 2027-04-11
        except tour
        shown to staff, parents
      {spring_club}
      event tour: Choir tour
        for staff, parents
        dates 2027-03-27 to 2027-04-02
      """))
    expect build("plan", "2027-03-01", "2027-03-31") == CommandResult {}
    expect vevent_lines("audiences/staff.ics").join("\n") == expected
    expect vevent_lines("people/ann.ics").join("\n").starts_with(expected)
    expect written("people/ann.ics").count("BEGIN:VEVENT") == 3 + 4
  })
}

test "each reader gets a grid of their own meetings" with scenarios {
  with_tool(() => {
    expect build("school", to: "2027-01-31") == CommandResult {}
    expect written("audiences/staff.html").count("08:15–08:30 Staff briefing") == 7
    expect not written("audiences/parents.html").contains("briefing")
    expect written("people/ann.html").count("19:00–20:30 School council") == 1
  })
}

test "build's grid says which days of a month it shows" with scenarios {
  with_tool(() => {
    write_file("plan", choir_with(in_january))
    expect build("plan", "2027-01-15", "2027-02-10") == CommandResult {}
    expect written("audiences/singers.html").count("Shows 15 to 31 January only.") == 1
    expect written("audiences/singers.html").count("Shows 1 to 10 February only.") == 1
  })
}
