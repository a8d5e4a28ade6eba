import ./helpers { choir_with, day, gala, school }
import ./series { Extra, Hours, Move }

pub fn refusal(text: Str) -> Text {
  _ = read(text) catch mistake { return "{mistake.line}: {mistake.message}" }
  "accepted"
}

test "the example plan" {
  example = read(school)
  expect example.readers.map(reader => "{reader.kind.folder}/{reader.name} {reader.audiences.size}")
    == ["audiences/staff 1", "audiences/parents 1", "people/ann 2"]
  expect example.series.map(each => (each.name[..], each.terms.size, each.breaks.size))
    == [("council", 0, 1), ("choir", 2, 2), ("briefing", 2, 1)]

  hours = Hours { start: 18 * 60, end: 19 * 60 + 30 }
  expect example.series[0].move_of(day("2027-03-25"))
    == Move { to: day("2027-04-01"), hours, place: "Main hall" }
  expect example.series[0].is_cancelled(day("2027-05-27"))
}

test "a break can spare a series, and a place can have 'at' and 'in' in it" {
  choir = read(choir_with("""
      move 2027-01-07 to 2027-01-08 in The Inn at Eyam in town
    break snow: Snow
      dates 2027-01-14
      except choir
    """)).series[0]
  expect choir.breaks.is_empty()
  expect choir.move_of(day("2027-01-07"))
    == Move { to: day("2027-01-08"), place: "The Inn at Eyam in town" }
}

test "each series gets just the breaks and the terms that are meant for it" {
  var text = choir_with("""
    term spring: spring
      dates 2027-03-01
    term summer: summer
      dates 2027-06-01
    term autumn: autumn
      dates 2027-09-01
    break trip: trip
      dates 2027-01-14
      only choir and band
    break exams: exams
      dates 2027-01-21
      except band, chess
    """)
  for (name, terms) in [("band", "summer"), ("chess", "autumn, spring"), ("drama", "term")] {
    text += "\nseries {name}: S\n for singers\n meets every Monday\n at 10:00 to 11:00"
    text += "\n starts 2027-01-01\n during {terms}"
  }

  periods =
    read(text).series.map(each => (each.terms + each.breaks).map(period => period.title).join(" "))
  expect periods == ["trip exams", "summer trip", "spring autumn", "spring summer autumn exams"]
}

test "a mistake is refused, with its line" {
  (more, expected) = each(
    ("calendar b: B", "8: a plan has one calendar"),
    ("series b: B", "8: series b has no 'starts' line"),
    ("person ann: Ann\n in signers", "9: there's no audience called 'signers'"),
    ("person ann: Ann\n in ,", "9: expected a name"),
    ("term term: T", "8: 'term' stands for all of the terms"),
    ("term t: T\n dates 2027-02-01 to 2027-01-01", "9: this ends before it starts"),
    ("break b: B\n only choir\n except choir", "8: a break can have 'only' or 'except'"),
    ("break b: B\n only band", "9: there's no series called 'band'"),
    (" during term", "8: there's no term called 'term'"),
    (" ends 2026-12-31", "8: this ends before it starts"),
    (" cancel 2027-02-30", "8: '2027-02-30' isn't a date"),
    (" move 2027-01-07 2027-01-08", "8: expected 'move DATE to DATE'"),
    (" cancel 2027-01-07\n move 2027-01-07 to 2027-01-08", "9: line 8 already cancels or moves"),
    (" from 2027-01-01 place Hall", "8: a change has to come after the series starts"),
    (" from 2027-02-01 place", "8: expected a line such as"),
    (" from 2027-02-01 colour red", "8: 'colour' isn't one of"),
    (" from 2027-02-01 at 19:00", "8: '19:00' isn't a pair of times"),
    (" from 2027-02-01 at 19:00 to 19:00", "8: a meeting can't start and end at the same time"),
    (" from 2027-02-01 place A\n from 2027-02-01 place B", "9: another line changes 'place'"),
  )
  expect refusal(choir_with(more)).first_bytes(expected.size) == expected
}

expect refusal("") == "1: a plan needs a line 'calendar NAME: Title'"

test "a mistake in an event is refused, with its line" {
  too_late = "10: an all-day entry has to end before 9999-12-31"
  (more, expected) = each(
    ("event gala: Gala\n dates 2027-03-01", "8: event gala has no 'for' line"),
    ("event gala: Gala\n for singers", "8: event gala has no 'dates' line"),
    ("event gala: Gala\n for signers", "9: there's no audience called 'signers'"),
    ("event choir: Gala", "8: there's a series called 'choir', so an event can't be"),
    (gala("2027-03-01", "event gala: Again"), "11: there's another event called 'gala'"),
    (gala("2027-03-02 to 2027-03-01"), "10: this ends before it starts"),
    (
      gala("2027-03-01 to 2027-03-02", " at 19:00 to 01:00"),
      "11: an event of several days can't have 'at'",
    ),
    (
      gala("2027-03-01", " at 19:00 to 19:00"),
      "11: a meeting can't start and end at the same time",
    ),
    (gala("2027-03-01", " cancelled no"), "11: nothing can follow 'cancelled'"),
    (gala("2027-03-01", " cancelled\n cancelled"), "12: 'cancelled' is given twice"),
    (gala("2027-03-01", "break b: B\n only band"), "12: there's no series or event called 'band'"),
    (gala("9999-12-31"), too_late),
    (gala("2027-03-01 to 9999-12-31", " cancelled"), too_late),
  )
  expect refusal(choir_with(more)) == expected
}

expect refusal("event choir: Gala\n" + choir_with("")).starts_with("1: there's a series called")
expect refusal(choir_with(gala("2027-03-01 to 9999-12-30"))) == "accepted"
expect refusal(choir_with(gala("9999-12-31", " at 19:00 to 20:00"))) == "accepted"

test "a break that's only for an event stops no series" {
  text = choir_with(gala("2027-03-01", "break b: B\n dates 2027-01-14\n only gala"))
  expect read(text).series[0].breaks.is_empty()
}

test "a mistake in showing a break or a term is refused, with its line" {
  (more, expected) = each(
    ("dates 2027-03-01\n shown singers", "10: expected 'shown to AUDIENCE'"),
    ("dates 2027-03-01\n shown to", "10: expected a name"),
    ("dates 2027-03-01\n shown to singers\n shown to singers", "11: 'shown' is given twice"),
    (
      "dates 2027-03-01 to 9999-12-31\n shown to singers",
      "9: an all-day entry has to end before 9999-12-31",
    ),
    ("dates 2027-03-01 to 9999-12-31", "accepted"),
  )
  expect refusal(choir_with("{each("break", "term")} a: A\n {more}")) == expected
}

test "an extra meeting may name its hours and its place, as a move does" {
  hours = Hours { start: 10 * 60, end: 11 * 60 }
  (more, expected) = each(
    ("", Extra { line: 8 }),
    (" at 10:00 to 11:00", Extra { line: 8, hours }),
    (" in The Inn at Eyam in town", Extra { line: 8, place: "The Inn at Eyam in town" }),
    (" at 10:00 to 11:00 in Gate at 09:45", Extra { line: 8, hours, place: "Gate at 09:45" }),
  )
  expect read(choir_with(" also 2027-01-09{more}")).series[0].extras
    == Map.of_pairs([(day("2027-01-09"), expected)])
}

test "a mistake in an 'also' line is refused, with its line" {
  (more, expected) = each(
    (" also", "8: something has to follow 'also'"),
    (" also 2027-02-30", "8: '2027-02-30' isn't a date"),
    (" also 2027-01-09 to 2027-01-10", "8: expected 'also DATE'"),
    (" also 2027-01-09 in", "8: expected 'also DATE'"),
    (" also 2027-01-09 at 10:00", "8: '10:00' isn't a pair of times"),
    (" also 2027-01-09 in Hall at 10:00 to 11:00", "8: hours can't follow a place"),
    (
      " also 2027-01-09\n also 2027-01-09 at 10:00 to 11:00",
      "9: line 8 already adds an extra meeting on 2027-01-09",
    ),
  )
  expect refusal(choir_with(more)).first_bytes(expected.size) == expected
}

test "an extra meeting can't have the date of a regular one, whatever became of that" {
  (date, more) = each(
    ("2027-01-14", ""),
    ("2027-01-14", " cancel 2027-01-14"),
    ("2027-01-14", " move 2027-01-14 to 2027-01-15"),
    ("2027-01-14", "break b: B\n dates 2027-01-14"),
    ("2027-01-15", " from 2027-01-10 meets every Friday"),
  )
  expect refusal(choir_with(" also {date}\n{more}"))
    == "8: {date} already names a regular meeting of choir"
}

test "an extra meeting can be on a Thursday that names no regular one" {
  more = each(
    " also 2026-12-31",
    " also 2027-01-14\n ends 2027-01-13",
    " also 2027-01-14\n during t\nterm t: T\n dates 2027-01-07",
    " also 2027-01-14\n from 2027-01-10 meets every Friday",
    " also 2027-01-14\n from 2027-01-10 meets every Friday\n move 2027-01-15 to 2027-01-14",
  )
  expect refusal(choir_with(more)) == "accepted"
}

test "a line with several mistakes is refused for the first that's read" {
  (line, expected) = each(
    ("move soon later at 1 in Hall", "expected 'move DATE to DATE'"),
    ("move soon to later at 1 in Hall", "'later' isn't a date"),
    ("move soon to 2027-01-08 at 1 in Hall", "'1' isn't a pair of times"),
    ("move soon to 2027-01-08 in Hall at 6pm", "hours can't follow a place"),
    ("move soon to 2027-01-08 in Hall", "'soon' isn't a date"),
    ("also soon at 1 in Hall", "'soon' isn't a date"),
    ("also soon in Hall at 6pm", "'soon' isn't a date"),
  )
  expect refusal(choir_with(" {line}")).starts_with("8: {expected}")
}

test "terms are read first, then breaks, people and series, and then entries in the plan's order" {
  // Each has a mistake on its last line, and is written above the ones that are read before it.
  headings = [
    "term a: A\n dates soon",
    "break b: B\n dates soon",
    "person c: C\n in nobody",
    "series d: D\n starts soon",
    "event e: E\n for nobody",
  ]
  text = choir_with(headings[each(0..5)..].reversed().join("\n"))
  expect refusal(text).starts_with("{text.lines().size}: ")

  entries = [
    "term a: A\n dates 9999-12-31\n shown to nobody",
    "break b: B\n dates 9999-12-31\n shown to nobody",
    "event c: C\n dates soon\n for nobody",
  ]
  expect refusal(choir_with("{entries[each(0..3)]}\n{entries.join("\n").replace(":", "2:")}"))
    == "10: there's no audience called 'nobody'"
}
