// The sentences that `check` prints for series and events.
import server/scenarios { CommandResult, run_command, write_file }
import ../helpers { riverside_with, school, spring_choir_with }
import ../main { with_tool }
import ./samples { spring_choir_sentence, spring_club }

test "check says when each series meets" with scenarios {
  stdout = """
    School council: Meets on the last Thursday of every month from 19:00 to 20:30 starting 28 January 2027, with 1 meeting moved and 1 meeting cancelled.
    Parents' choir: Meets every other Tuesday from 17:30 to 18:30 between 5 January 2027 and 11 April 2027, then every other Wednesday from 17:30 to 18:30 starting 14 April 2027, only during Spring term and Summer term, except during February half term and the choir's trip.
    Staff briefing: Meets every Monday and Friday from 08:15 to 08:30 between 8 January 2027 and 31 May 2027, then every Monday and Friday from 08:00 to 08:15 starting 4 June 2027, only during Spring term and Summer term, except during February half term.
    Spring concert: On Thursday 18 March 2027 from 19:00 to 21:00.
    Sports day: On Friday 2 July 2027, all day.

    """
  with_tool(() => {
    expect run_command("check school") == CommandResult { stdout }
  })
}

test "a sentence starts on the first date that its pattern gives" with scenarios {
  with_tool(() => {
    write_file("plan", riverside_with("""
      series council: Council
        for parents
        meets last Thursday monthly
        at 19:00 to 20:30
        starts 2027-01-01
      series board: Board
        for parents
        meets first and third Monday monthly
        at 18:00 to 19:00
        starts 2027-01-05
      series stock: Stocktaking
        for parents
        meets last day every other month
        at 22:00 to 01:00
        starts 2027-02-01
      series club: Club
        for parents
        meets Tuesday every 3 weeks
        at 16:00 to 17:00
        starts 2027-01-06
      """))
    stdout = """
      Council: Meets on the last Thursday of every month from 19:00 to 20:30 starting 28 January 2027.
      Board: Meets on the first and third Monday of every month from 18:00 to 19:00 starting 18 January 2027.
      Stocktaking: Meets on the last day of every other month from 22:00 to 01:00 the next day starting 28 February 2027.
      Club: Meets on Tuesday every 3rd week from 16:00 to 17:00 starting 12 January 2027.

      """
    expect run_command("check plan") == CommandResult { stdout }
  })
}

test "a sentence for a late day every few months counts the months that lack it too"
    with scenarios {
  with_tool(() => {
    write_file(
      "plan",
      riverside_with(
        [
          ("audit: Audit", "day 31 every other month"),
          ("board: Board", "day 30 every 3 months"),
          ("close: Close", "day 31 monthly"),
        ]
          .map(((heading, pattern)) => {
            "series {heading}\n for parents\n meets {pattern}\n at 19:00 to 20:00\n starts 2027-01-07"
          })
          .join("\n")
      ),
    )
    stdout = """
      Audit: Meets on the 31st of every other month (if it has one) from 19:00 to 20:00 starting 31 January 2027.
      Board: Meets on the 30th of every 3rd month (if it has one) from 19:00 to 20:00 starting 30 January 2027.
      Close: Meets on the 31st of every month that has one from 19:00 to 20:00 starting 31 January 2027.

      """
    expect run_command("check plan") == CommandResult { stdout }
  })
}

test "a sentence counts the extra meetings ahead of the moved and the cancelled" with scenarios {
  (more, counts) = each(
    (" also 2027-03-13\n also 2027-03-17 at 18:00 to 20:00 in Main hall", "2 extra meetings"),
    (
      " move 2027-03-13 to 2027-03-14\n also 2027-03-13\n also 2027-03-17 in Main hall\n"
        + " cancel 2027-03-17",
      "2 extra meetings, 1 meeting moved and 1 meeting cancelled",
    ),
    (
      " also 2027-02-17 at 10:00 to 12:00\n move 2027-02-17 to 2027-02-17",
      "1 extra meeting and 1 meeting moved",
    ),
  )
  with_tool(() => {
    write_file("plan", spring_choir_with(more))
    expect run_command("check plan") == CommandResult { stdout: spring_choir_sentence(counts) }
  })
}

test "a series may have extra meetings alone" with scenarios {
  with_tool(() => {
    write_file("plan", spring_choir_with(" ends 2027-01-11\n also 2027-01-09", "2027-01-06"))
    expect run_command("check plan")
      == CommandResult { stdout: "Choir: Has no regular meetings, with 1 extra meeting.\n" }
  })
}

test "check gives the events after the series, in the plan's order" with scenarios {
  with_tool(() => {
    write_file("plan", riverside_with("""
      event sports: Sports day
        for staff, parents
        dates 2027-07-02
      {spring_club}
      event concert: Spring concert
        for staff, parents
        dates 2027-03-18
        at 19:00 to 21:00
        place Main hall
      event trip: Year 6 trip
        for staff, parents
        dates 2027-06-07 to 2027-06-09
      event fair: Book fair
        for staff, parents
        dates 2027-05-04 to 2027-05-04
        at 15:00 to 16:30
        cancelled
      """))
    stdout = """
      Club: Meets every Thursday from 19:00 to 20:00 between 7 January 2027 and 31 March 2027.
      Sports day: On Friday 2 July 2027, all day.
      Spring concert: On Thursday 18 March 2027 from 19:00 to 21:00.
      Year 6 trip: From Monday 7 June 2027 to Wednesday 9 June 2027.
      Book fair: On Tuesday 4 May 2027 from 15:00 to 16:30 (cancelled).

      """
    expect run_command("check plan") == CommandResult { stdout }
  })
}

test "check says nothing of shown breaks and terms, or of events that no break is for"
    with scenarios {
  with_tool(() => {
    write_file("plan", riverside_with("""
      term spring: Spring term
        dates 2027-01-05 to 2027-03-26
        shown to parents
      break february: February half term
        dates 2027-02-15 to 2027-02-19
        except camp
        shown to staff, parents
      break tour: the tour
        dates 2027-04-05 to 2027-04-09
        only talk
      {spring_club}
      event camp: Holiday camp
        for staff, parents
        dates 2027-02-16
      event quiz: Quiz
        for staff, parents
        dates 2027-02-17
        cancelled
      event hunt: Egg hunt
        for staff, parents
        dates 2027-04-06
      event talk: Talk
        for staff, parents
        dates 2027-04-12
        at 18:00 to 19:00
      """))
    stdout = """
      Club: Meets every Thursday from 19:00 to 20:00 between 7 January 2027 and 31 March 2027, except during February half term.
      Holiday camp: On Tuesday 16 February 2027, all day.
      Quiz: On Wednesday 17 February 2027, all day (cancelled).
      Egg hunt: On Tuesday 6 April 2027, all day.
      Talk: On Monday 12 April 2027 from 18:00 to 19:00.

      """
    expect run_command("check plan") == CommandResult { stdout }
  })
}
