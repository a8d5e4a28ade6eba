// The lines that are reported, with exit code 1, while the files are still written.
import server/scenarios { CommandResult, run_command, write_file }
import ../helpers { choir_with, riverside_with, spring_choir_with }
import ../main { build, vevent_lines, feed_lines, with_tool, written }
import ./samples { choir_meets, closure, in_january, january_meets, spring_choir_sentence }

test "check reports an exception that matches nothing, and exits with 1" with scenarios {
  with_tool(() => {
    write_file("plan", choir_with(" cancel 2027-01-08"))
    expect run_command("check plan") == CommandResult {
      exit_code: 1,
      stdout: "Choir: Meets every Thursday from 19:00 to 20:00 starting 7 January 2027.\n",
      stderr: "plan:8: choir has no meeting to cancel on 2027-01-08: "
        + "the pattern doesn't give that date\n",
    }
  })
}

test "check reports a cancellation by a moved meeting's new date" with scenarios {
  with_tool(() => {
    write_file("plan", choir_with(" move 2027-03-11 to 2027-03-12\n cancel 2027-03-12"))
    expect run_command("check plan") == CommandResult {
      exit_code: 1,
      stdout: "{choir_meets}, with 1 meeting moved.\n",
      stderr: "plan:9: choir has no meeting to cancel on 2027-03-12: "
        + "the one that was moved there is known as 2027-03-11\n",
    }
  })
}

test "check reports a change that comes after the end" with scenarios {
  more = " ends 2027-03-31\n from 2027-03-01 at 18:00 to 19:00\n from 2027-04-01 place Main hall"
  with_tool(() => {
    write_file("plan", choir_with(more))
    expect run_command("check plan") == CommandResult {
      exit_code: 1,
      stdout: "Choir: Meets every Thursday from 19:00 to 20:00 between 7 January 2027 and "
        + "28 February 2027, then every Thursday from 18:00 to 19:00 between 4 March 2027 and "
        + "31 March 2027.\n",
      stderr: "plan:10: this change from 2027-04-01 applies to no meeting of choir\n",
    }
  })
}

test "check reports a series that never meets" with scenarios {
  with_tool(() => {
    write_file("plan", choir_with(" ends 2027-01-13").replace("2027-01-01", "2027-01-08"))
    expect run_command("check plan") == CommandResult {
      exit_code: 1,
      stdout: "Choir: Has no regular meetings.\n",
      stderr: "plan:3: choir never meets\n",
    }
  })
}

test "build reports an unmatched exception outside its dates, and still writes" with scenarios {
  with_tool(() => {
    write_file("plan", choir_with(" cancel 2030-01-01"))
    stderr = "plan:8: choir has no meeting to cancel on 2030-01-01: "
      + "the pattern doesn't give that date\n"
    expect build("plan") == CommandResult { exit_code: 1, stderr }
    expect written("audiences/singers.ics").count("BEGIN:VEVENT") == 52
  })
}

test "a break stops a meeting whose room or hours were changed, and that's reported"
    with scenarios {
  change = each("in Main hall", "at 18:00 to 19:00", "at 19:00 to 20:00 in Library")
  with_tool(() => {
    write_file(
      "plan",
      choir_with("{in_january}\n move 2027-01-14 to 2027-01-14 {change}\n{closure}"),
    )
    stdout = "{january_meets}, except during the closure.\n"
    stderr = "plan:10: choir has no meeting to move on 2027-01-14: that's during the closure\n"
    expect run_command("check plan") == CommandResult { exit_code: 1, stdout, stderr }
    expect build("plan", "2027-01-10", "2027-02-10") == CommandResult { exit_code: 1, stderr }
    expect feed_lines("audiences/singers.ics").filter(line => line.starts_with("UID:"))
      == ["UID:choir_2027-01-21@test.example", "UID:choir_2027-01-28@test.example"]
    expect written("audiences/singers.html").contains("<td><b>14</b></td>")
  })
}

test "both commands report an extra meeting that a break stops, whatever dates are published"
    with scenarios {
  with_tool(() => {
    write_file("plan", spring_choir_with(" also 2027-02-17\n also 2027-03-13"))
    stdout = spring_choir_sentence("1 extra meeting")
    stderr = "plan:13: choir has no extra meeting on 2027-02-17: that's during February half term\n"
    expect run_command("check plan") == CommandResult { exit_code: 1, stdout, stderr }
    expect build("plan", each("2027-01-01", "2027-03-01")) == CommandResult { exit_code: 1, stderr }
    expect feed_lines("audiences/parents.ics").filter(line => line.contains("_extra@"))
      == ["UID:choir_2027-03-13_extra@riverside.example"]
  })
}

test "both commands report a move onto another meeting's date and start, whatever dates are published"
    with scenarios {
  (more, counts, report) = each(
    (
      " move 2027-03-11 to 2027-03-18\n cancel 2027-03-18",
      "1 meeting moved and 1 meeting cancelled",
      "8: choir is listed more than once at 19:00 on 2027-03-18",
    ),
    (
      " move 2027-03-11 to 2027-03-18",
      "1 meeting moved",
      "8: choir is listed more than once at 19:00 on 2027-03-18",
    ),
    (
      " also 2027-03-13 at 10:00 to 12:00\n move 2027-03-11 to 2027-03-13 at 10:00 to 11:00 in Main hall",
      "1 extra meeting and 1 meeting moved",
      "9: choir is listed more than once at 10:00 on 2027-03-13",
    ),
  )
  with_tool(() => {
    write_file("plan", choir_with(more))
    (stdout, stderr) = ("{choir_meets}, with {counts}.\n", "plan:{report}\n")
    expect run_command("check plan") == CommandResult { exit_code: 1, stdout, stderr }
    expect build("plan", to: "2027-01-31") == CommandResult { exit_code: 1, stderr }

    // Both meetings are still published.
    expect build("plan", "2027-03-11", "2027-03-18") == CommandResult { exit_code: 1, stderr }
    starts = feed_lines("audiences/singers.ics").filter(line => line.starts_with("DTSTART:"))
    expect starts[0] == starts[1]
  })
}

test "both commands report an event in a break, whatever dates are published" with scenarios {
  with_tool(() => {
    write_file("plan", riverside_with("""
      break february: February half term
        dates 2027-02-15 to 2027-02-19
      event trip: Ski trip
        for staff, parents
        dates 2027-02-12 to 2027-02-15
      """))
    stdout = "Ski trip: From Friday 12 February 2027 to Monday 15 February 2027.\n"
    stderr = "plan:8: trip falls in February half term\n"
    expect run_command("check plan") == CommandResult { exit_code: 1, stdout, stderr }
    expect build("plan", "2027-06-01") == CommandResult { exit_code: 1, stderr }
  })
}

test "a skipped start is enough to exit with 1" with scenarios {
  with_tool(() => {
    write_file("plan", choir_with(" move 2027-03-25 to 2027-03-28 at 01:30 to 03:00"))
    expect build("plan").exit_code == 1
  })
}

test "an event whose start the clocks skip is late, and is reported" with scenarios {
  expected = """
    BEGIN:VEVENT
    UID:stars_event@riverside.example
    DTSTART:20270328T013000Z
    DTEND:20270328T023000Z
    SUMMARY:Stargazing
    DESCRIPTION:On Sunday 28 March 2027 from 01:30 to 02:30.
    STATUS:CONFIRMED
    END:VEVENT
    """
  with_tool(() => {
    write_file("plan", riverside_with("""
      event stars: Stargazing
        for staff, parents
        dates 2027-03-28
        at 01:30 to 02:30
      """))
    stderr = "plan:4: stars: the clocks skip 01:30 on 2027-03-28, so it starts late\n"
    expect build("plan", "2027-03-01", "2027-03-31") == CommandResult { exit_code: 1, stderr }
    expect vevent_lines("audiences/staff.ics").join("\n") == expected
    expect written("audiences/staff.html").contains("<b>28</b><p>02:30–03:30 Stargazing</p>")
    expect written("audiences/staff.html").contains("<ul></ul>")
  })
}

test "build reports every series' mistakes and skipped starts, in the order of the lines"
    with scenarios {
  with_tool(() => {
    write_file("plan", choir_with("""
        move 2027-03-25 to 2027-03-28 at 01:30 to 03:00
        cancel 2027-01-08
      series band: Band
        for singers
        meets every Sunday
        at 01:30 to 03:00
        starts 2027-01-01
        cancel 2027-03-28
        move 2027-01-04 to 2027-01-05
      """))
    stderr = """
      plan:3: choir: the clocks skip 01:30 on 2027-03-28, so it starts late
      plan:9: choir has no meeting to cancel on 2027-01-08: the pattern doesn't give that date
      plan:16: band has no meeting to move on 2027-01-04: the pattern doesn't give that date

      """
    expect build("plan") == CommandResult { exit_code: 1, stderr }
  })
}
