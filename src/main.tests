// These tests run the real main on a simulated machine.
import server/scenarios { CommandResult, read_file, run_command, write_file }
import ./helpers { choir_with, london, school }

fn with_tool(scene: fn()) {
  scenarios.run(main, autostart: false, files: [("school", school), ("london", london)], scene)
}

test "check says when each series meets" with scenarios {
  stdout = """
    School council: Meets on the last Thursday of every month from 19:00 to 20:30 starting 28 January 2027, with 1 meeting moved and 1 meeting cancelled.
    Parents' choir: Meets every other Tuesday from 17:30 to 18:30 between 5 January 2027 and 11 April 2027, then every other Wednesday from 17:30 to 18:30 starting 14 April 2027, only during Spring term and Summer term, except during February half term and the choir's trip.
    Staff briefing: Meets every Monday and Friday from 08:15 to 08:30 between 8 January 2027 and 31 May 2027, then every Monday and Friday from 08:00 to 08:15 starting 4 June 2027, only during Spring term and Summer term, except during February half term.

    """
  with_tool(() => {
    expect run_command("check school") == CommandResult { stdout }
  })
}

test "a plan that can't be read exits with 2" with scenarios {
  with_tool(() => {
    write_file("plan", choir_with(" ends soon"))
    expect run_command("check plan")
      == CommandResult { exit_code: 2, stderr: "plan:8: 'soon' isn't a date such as 2027-03-25\n" }
    expect run_command("check absent")
      == CommandResult { exit_code: 2, stderr: "calfeeds: absent: no such file or folder\n" }
  })
}

test "check reports an exception that matches nothing, and exits with 1" with scenarios {
  with_tool(() => {
    write_file("plan", choir_with(" cancel 2027-01-08"))
    expect run_command("check plan") == CommandResult {
      exit_code: 1,
      stdout: "Choir: Meets every Thursday from 19:00 to 20:00 starting 7 January 2027.\n",
      stderr: "plan:8: choir has no meeting to cancel on 2027-01-08: "
        + "the pattern doesn't give that date\n",
    }
  })
}
