import time
import ./helpers { choir_with, day, gala, london, school, times_of }
import ./plan_file

fn expanded(text: Str, first: Str, last: Str) -> Schedule {
  window = Span { first: day(first), last: day(last) }
  Schedule.expand(plan_file.read(text), ClockTable.read(london), window)
}

fn utc(instant: Int) -> Text { time.format(Moment.from_seconds(instant * 60))[5..16] }

fn summaries(occurrences: [Occurrence]) -> List<Text> {
  occurrences.map(each => {
    status = if each.status is :as_planned { "" } else { " {each.status}" }
    "{each.id.cut('@').0} {utc(times_of(each).start)} {utc(times_of(each).end)}{status}"
  })
}

test "meetings keep their local hour when the clocks go forward" {
  expect summaries(expanded(choir_with(""), "2027-03-25", "2027-04-01").occurrences)
    == ["choir_2027-03-25 03-25T19:00 03-25T20:00", "choir_2027-04-01 04-01T18:00 04-01T19:00"]
}

test "a meeting that's moved across a clock change keeps its identifier and its local hour" {
  text = choir_with(" move 2027-03-25 to 2027-03-29\n cancel 2027-04-01")
  expect summaries(expanded(text, "2027-03-25", "2027-04-01").occurrences) == [
    "choir_2027-03-25 03-29T18:00 03-29T19:00 moved",
    "choir_2027-04-01 04-01T18:00 04-01T19:00 cancelled",
  ]
}

test "a meeting that runs through a clock change ends at its local hour" {
  text = choir_with(" move 2027-01-07 to 2027-10-30 at 22:00 to 06:00")
  expect summaries(expanded(text, "2027-10-30", "2027-10-30").occurrences)
    == ["choir_2027-01-07 10-30T21:00 10-31T06:00 moved"]
}

test "a meeting whose start is skipped keeps its length, and is reported" {
  text = choir_with(" move 2027-01-07 to 2027-03-28 at 01:45 to 02:15")
  schedule = expanded(text, "2027-03-28", "2027-03-28")
  expect summaries(schedule.occurrences) == ["choir_2027-01-07 03-28T01:45 03-28T02:15 moved"]
  expect schedule.late_starts == [
    Mistake { line: 3, message: "choir: the clocks skip 01:45 on 2027-03-28, so it starts late" },
  ]
}

test "a meeting can't run past the end of the clock table" {
  text = choir_with(" move 2027-01-07 to 2027-12-31 at 22:00 to 02:00")
  expect expanded(text, "2027-12-01", "2027-12-31") fails Mistake { line: 3, .. }
}

test "a moved meeting takes the details of its planned date, apart from those that the move names" {
  text = choir_with("""
      from 2027-01-10 title Band
      from 2027-01-10 place Hall
      move 2027-01-07 to 2027-01-11
      move 2027-01-14 to 2027-01-08 in Yard
    """)
  expect expanded(text, "2027-01-01", "2027-01-21").occurrences
      .map(each => "{each.title}/{each.place}")
    == ["Band/Yard", "Choir/", "Band/Hall"]
}

test "a person in two audiences gets their shared meeting once" {
  schedule = expanded(school, "2027-01-18", "2027-01-28")
  feeds = plan_file.read(school).readers.map(reader => {
    schedule.for_reader(reader).map(each => each.id.cut('_').0).join(" ")
  })

  expect feeds == [
    "briefing briefing briefing council",
    "choir council",
    "briefing choir briefing briefing council",
  ]
}

test "a second meeting that comes from one date has the number of its change in its identifier" {
  text = choir_with("""
      from 2027-02-01 meets every Wednesday
      from 2027-03-01 meets every Wednesday and Thursday
    """)
  expect expanded(text, "2027-03-03", "2027-03-04").occurrences.map(each => each.id)
    == ["choir_2027-03-04@test.example", "choir_2027-03-04_2@test.example"]
}

test "an event with hours is ordered among the meetings, by its start and then its identifier" {
  text = choir_with(
    gala(
      "2027-04-01",
      """
          at 19:00 to 21:00
        event art: Art
          for singers
          dates 2027-04-01
          at 19:00 to 22:00
          cancelled
        event tea: Tea
          for singers
          dates 2027-04-01
          at 16:00 to 17:00
        """,
    )
  )
  expect summaries(expanded(text, "2027-04-01", "2027-04-01").occurrences) == [
    "tea_event 04-01T15:00 04-01T16:00",
    "art_event 04-01T18:00 04-01T21:00 cancelled",
    "choir_2027-04-01 04-01T18:00 04-01T19:00",
    "gala_event 04-01T18:00 04-01T20:00",
  ]
}

test "an event that runs past midnight is published with the date on which it starts" {
  text = choir_with(gala("2027-10-30", " at 22:00 to 06:00"))
  expect summaries(expanded(text, "2027-10-30", "2027-10-30").occurrences)
    == ["gala_event 10-30T21:00 10-31T06:00"]
  expect expanded(text, "2027-10-31", "2027-10-31").occurrences.is_empty()
}

test "an event's skipped start isn't reported if it's cancelled or unpublished" {
  (more, last) = each(("\n cancelled", "2027-03-28"), ("", "2027-03-27"))
  text = choir_with(gala("2027-03-28", " at 01:30 to 02:30{more}"))
  expect expanded(text, "2027-03-01", last).late_starts.is_empty()
}

test "a published event can't run past the end of the clock table" {
  text = choir_with(gala("2027-12-31", " at 22:00 to 02:00"))
  expect expanded(text, "2027-12-31", "2027-12-31") fails Mistake {
    line: 8,
    message: "gala: the meeting on 2027-12-31 ends after the clock table does",
  }

  expect expanded(text, "2027-12-30", "2027-12-30").occurrences.size == 1
}

test "an extra meeting has the series' details on its date, apart from those that it names" {
  text = choir_with("""
      also 2027-01-09
      also 2027-01-10
      also 2027-01-11 at 10:00 to 11:00 in Yard
      from 2027-01-10 title Band
      from 2027-01-10 place Hall
      from 2027-01-10 at 18:00 to 19:00
    """)
  occurrences = expanded(text, "2027-01-08", "2027-01-14").occurrences
  expect occurrences.map(each => "{each.title}/{each.place}")
    == ["Choir/", "Band/Hall", "Band/Yard", "Band/Hall"]
  expect summaries(occurrences) == [
    "choir_2027-01-09_extra 01-09T19:00 01-09T20:00 extra",
    "choir_2027-01-10_extra 01-10T18:00 01-10T19:00 extra",
    "choir_2027-01-11_extra 01-11T10:00 01-11T11:00 extra",
    "choir_2027-01-14 01-14T18:00 01-14T19:00",
  ]
}

test "a moved or cancelled extra meeting keeps its identifier, and all that a move doesn't name" {
  (change, expected, place) = each(
    ("cancel 2027-03-27", "03-27T10:00 03-27T11:00 cancelled", "Yard"),
    ("move 2027-03-27 to 2027-03-29", "03-29T09:00 03-29T10:00 moved", "Yard"),
    ("move 2027-03-27 to 2027-03-27 in Gym", "03-27T10:00 03-27T11:00 moved", "Gym"),
    ("move 2027-03-27 to 2027-03-27 at 12:00 to 13:00", "03-27T12:00 03-27T13:00 moved", "Yard"),
  )
  text = choir_with(" {change}\n also 2027-03-27 at 10:00 to 11:00 in Yard")
  occurrences = expanded(text, "2027-03-26", "2027-03-31").occurrences
  expect summaries(occurrences) == ["choir_2027-03-27_extra {expected}"]
  expect occurrences[0].place == place
}

test "an extra meeting doesn't share an identifier with the regular one that once had its date" {
  text = choir_with(" from 2027-02-01 meets every Wednesday\n also 2027-03-04")
  expect expanded(text, "2027-03-03", "2027-03-04").occurrences.map(each => each.id)
    == ["choir_2027-03-04@test.example", "choir_2027-03-04_extra@test.example"]
}

test "an extra meeting is under the same rules for the clocks" {
  text = choir_with(" also 2027-03-28 at 01:45 to 02:15\n also 2027-12-31 at 22:00 to 02:00")
  expect expanded(text, "2027-03-28", "2027-03-28").late_starts == [
    Mistake { line: 3, message: "choir: the clocks skip 01:45 on 2027-03-28, so it starts late" },
  ]

  expect expanded(text, "2027-12-31", "2027-12-31") fails Mistake { line: 3, .. }
}
