// The inputs that are refused, with exit code 2, and their near misses.
import server/scenarios { CommandResult, run_command, write_file }
import ../helpers { choir_with, london, riverside_with, school, spring_choir_with }
import ../main { build, expect_refused, files_written, with_tool }
import ./samples { choir_meets, spring_club }

test "a plan that can't be read exits with 2" with scenarios {
  with_tool(() => {
    write_file("plan", choir_with(" ends soon"))
    expect run_command("check plan")
      == CommandResult { exit_code: 2, stderr: "plan:8: 'soon' isn't a date such as 2027-03-25\n" }
    expect run_command("check absent")
      == CommandResult { exit_code: 2, stderr: "calfeeds: absent: no such file or folder\n" }
  })
}

test "a line separator in a plan or a clock table is refused, even in a comment" with scenarios {
  separator = each("\u{2028}", "\u{2029}")
  before = each(" # The hall is booked.", " place Main hall")
  message = "this line has a line separator in it"
  with_tool(() => {
    expect_refused(choir_with("{before}{separator}  cancel 2027-03-18"), "8: {message}")

    write_file("plan", choir_with(""))
    write_file("london", london.replace("change 2027-03", "# Spring{separator}change 2027-03"))
    expect build("plan") == CommandResult { exit_code: 2, stderr: "london:2: {message}\n" }
    expect files_written() == 0
  })
}

test "both commands refuse hours that follow a place or a title, and write nothing" with scenarios {
  after_place = "hours can't follow a place: put them before 'in', or on a 'from' line of their own"
  after_title = "hours can't follow a title: put them on a 'from' line of their own"
  (line, message) = each(
    (" also 2027-03-13 in Main hall at 18.00 to 20.00", after_place),
    (" also 2027-03-13 in Main hall at 6pm", after_place),
    (" also 2027-03-13 in Main hall from 18:00", after_place),
    (" also 2027-03-13 in Main hall at\u{a0}18:00 to 20:00", after_place),
    (" move 2027-03-11 to 2027-03-12 in Main hall From\u{a0}6 PM", after_place),
    (" from 2027-03-10 title Senior choir at 18:00 to 19:00", after_title),
  )
  with_tool(() => expect_refused(choir_with(line), "8: {message}"))
}

test "a place may have a number that's no time, or a time that comes after the hours"
    with scenarios {
  with_tool(() => {
    write_file("plan", choir_with("""
        also 2027-03-06 in Room 2.14
        also 2027-03-13 at 18:00 to 20:00 in Gate at 5.45pm
        from 2027-04-01 place The hall at 10 Amber Road
        move 2027-03-11 to 2027-03-18
        move 2027-03-18 to 2027-03-11
        move 2027-02-04 to 2027-02-11 at 17:00 to 18:00
        cancel 2027-02-11
      """))
    stdout = "{choir_meets}, with 2 extra meetings, 3 meetings moved and 1 meeting cancelled.\n"
    expect run_command("check plan") == CommandResult { stdout }
  })
}

test "both commands refuse an extra meeting whose date is taken, and write nothing" with scenarios {
  (more, message) = each(
    (
      " cancel 2027-01-19\n also 2027-01-19 at 10:00 to 11:00",
      "2027-01-19 already names a regular meeting of choir",
    ),
    (
      " also 2027-03-13\n also 2027-03-13 at 10:00 to 11:00",
      "line 13 already adds an extra meeting on 2027-03-13",
    ),
  )
  with_tool(() => expect_refused(spring_choir_with(more), "14: {message}"))
}

test "both commands refuse a wrong entry, and write nothing" with scenarios {
  (more, message) = each(
    (
      "event trip: Year 6 trip\n for staff, parents\n dates 2027-06-07 to 2027-06-09\n at 08:00 to 16:00",
      "7: an event of several days can't have 'at'",
    ),
    (
      "{spring_club}\nevent club: Club party\n for staff, parents\n dates 2027-03-19",
      "10: there's a series called 'club', so an event can't be",
    ),
    (
      "event end: The end\n for staff\n dates 9999-12-31",
      "6: an all-day entry has to end before 9999-12-31",
    ),
    (
      "break february: February half term\n dates 2027-02-15 to 2027-02-19\n shown to governors",
      "6: there's no audience called 'governors'",
    ),
  )
  with_tool(() => expect_refused(riverside_with(more), message))
}

test "build refuses a meeting that's moved to end after the clock table does" with scenarios {
  with_tool(() => {
    write_file("plan", choir_with(" move 2027-12-30 to 2027-12-31 at 23:00 to 01:00"))
    stderr = "plan:3: choir: the meeting on 2027-12-31 ends after the clock table does\n"
    expect build("plan") == CommandResult { exit_code: 2, stderr }
    expect files_written() == 0
  })
}

test "bad input writes nothing" with scenarios {
  with_tool(() => {
    expect build("school", to: "2028-01-01") == CommandResult {
      exit_code: 2,
      stderr: "calfeeds: london only covers 2027-01-01 to 2027-12-31\n",
    }

    expect build("school", "2026-12-31").exit_code == 2
    expect build("school", "2027-02-01", "2027-01-01").stderr.contains("--to is before --from")
    expect build("london").exit_code == 2

    write_file("plan", school + "  move 2027-01-08 to 2027-12-31 at 23:00 to 01:00")
    expect build("plan") == CommandResult {
      exit_code: 2,
      stderr: "plan:51: briefing: the meeting on 2027-12-31 ends after the clock table does\n",
    }

    expect files_written() == 0
  })
}
