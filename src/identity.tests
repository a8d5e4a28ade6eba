import ./helpers { day }
import ./timeline { Change }

// Takes the date from which each pattern applies, and its phrase.
fn patterns(phrases: [(Str, Str)]) -> Timeline<Pattern> {
  var timeline = Timeline.new(Pattern.read(phrases[0].1, day(phrases[0].0)))
  for (from, phrase) in phrases[1..] {
    _ = timeline.add(Change { line: 1, from: day(from), value: Pattern.read(phrase, day(from)) })
  }

  timeline
}

fn origin(timeline: Timeline<Pattern>, planned: Str) -> Text {
  identity = Identity.of(timeline, day(planned))
  if identity.change == 0 { "{identity.date}" } else { "{identity.date}#{identity.change}" }
}

test "a weekly meeting is still itself on another weekday, and on a third" {
  timeline = patterns([
    ("2027-01-01", "every Thursday"),
    ("2027-03-01", "every Wednesday"),
    ("2027-05-01", "every Sunday"),
  ])
  expect origin(timeline, "2027-02-25") == "2027-02-25"
  expect origin(timeline, "2027-03-31") == "2027-04-01"
  expect origin(timeline, "2027-05-09") == "2027-05-06"
}

test "a monthly meeting is still itself on another day of its month" {
  timeline = patterns([("2027-01-01", "last Thursday monthly"), ("2027-03-01", "day 2 monthly")])
  expect origin(timeline, "2027-03-02") == "2027-03-25"
}

test "a fortnightly meeting is still itself in the other week" {
  timeline = patterns([("2027-01-01", "every other Tuesday"), ("2027-01-11", "every other Friday")])
  expect origin(timeline, "2027-01-15") == "2027-01-19"
}

test "meetings pair up within a round of the slower pattern" {
  (earlier, from, later, planned, expected) = each(
    ("every other Friday", "2027-01-12", "every Monday", "2027-01-18", "2027-01-15"),
    ("every Friday", "2027-03-01", "last Monday monthly", "2027-03-29", "2027-03-05"),
    ("last Thursday monthly", "2027-03-01", "every other Monday", "2027-03-01", "2027-03-25"),
    ("last Thursday monthly", "2027-03-01", "every other Monday", "2027-03-15", "2027-03-15"),
  )
  expect origin(patterns([("2027-01-01", earlier), (from, later)]), planned) == expected
}

test "several meetings that change their days pair up in order" {
  timeline = patterns([
    ("2027-01-01", "every Monday and Thursday"),
    ("2027-03-01", "every Tuesday, Friday and Sunday"),
  ])
  expect ["2027-03-02", "2027-03-05", "2027-03-07"].map(planned => origin(timeline, planned))
    == ["2027-03-01", "2027-03-04", "2027-03-07"]
}

test "an added day doesn't take the identity of one that stays" {
  timeline = patterns([("2027-01-01", "every Friday"), ("2027-03-01", "every Monday and Friday")])
  expect origin(timeline, "2027-03-01") == "2027-03-01"
  expect origin(timeline, "2027-03-05") == "2027-03-05"
}

test "a spell of another pattern leaves the meetings after it alone" {
  spell = each("every Monday", "third Tuesday monthly", "every other Thursday")
  timeline = patterns([
    ("2027-01-01", "every Thursday"),
    ("2027-07-01", spell),
    ("2027-08-30", "every Thursday"),
  ])
  planned = each("2027-09-02", "2027-09-09", "2027-09-23", "2027-10-07")
  expect origin(timeline, planned) == planned
}

test "if a spell ends after that week's meeting, the week's second meeting is a new one" {
  timeline = patterns([
    ("2027-01-01", "every Thursday"),
    ("2027-07-01", "every Monday"),
    ("2027-09-01", "every Thursday"),
  ])
  expect origin(timeline, "2027-08-30") == "2027-09-02"
  expect origin(timeline, "2027-09-02") == "2027-09-02#2"
  expect origin(timeline, "2027-09-09") == "2027-09-09"
}

test "a new meeting on a date that another came from gets its own identity" {
  timeline = patterns([
    ("2027-01-01", "every Thursday"),
    ("2027-02-01", "every Wednesday"),
    ("2027-03-01", "every Wednesday and Thursday"),
  ])
  expect origin(timeline, "2027-03-03") == "2027-03-04"
  expect origin(timeline, "2027-03-04") == "2027-03-04#2"
}

// Each is the Tuesday that the meeting had before the change was added. See README.md.
test "a start in the other week changes the identities after a change of pattern" {
  (starts, expected) = each(
    ("2027-01-05", "2027-02-02"),
    ("2027-01-12", "2027-02-09"),
    ("2027-01-13", "2027-02-02"),
    ("2026-12-22", "2027-02-02"),
  )
  timeline = patterns([(starts, "every other Tuesday"), ("2027-02-01", "every other Wednesday")])
  expect origin(timeline, "2027-02-03") == expected
}

// The meeting on the 15th stays, but no longer has a Thursday to come from. See README.md.
test "a change of pattern that's dated before another can change the identities after both" {
  first = ("2027-01-01", "every Thursday")
  last = ("2027-09-06", "every Wednesday")
  expect origin(patterns([first, last]), "2027-09-15") == "2027-09-16"
  expect origin(patterns([first, ("2027-07-01", "every other Thursday"), last]), "2027-09-15")
    == "2027-09-15"
}

table Phrase    | text: Str {
  wednesday     | "every Wednesday"
  thursday      | "every Thursday"
  three_days    | "every Wednesday, Thursday and Sunday"
  fortnightly   | "every other Thursday"
  five_weekly   | "Monday every 5 weeks"
  last_thursday | "last Thursday monthly"
  twice_monthly | "first and third Wednesday monthly"
  month_end     | "day 31 every other month"
}

type Gap = Int where 1 <= it <= 20
type Phrases = List<(Gap, Phrase)> where it.size <= 5

fn meetings(timeline: Timeline<Pattern>) -> List<(Date, Identity)> {
  dates = day("2027-01-01").through(day("2027-07-31"))
  dates
    .filter(date => timeline.on(date).gives(date))
    .map(date => (date, Identity.of(timeline, date)))
}

test "as patterns are added, identities stay distinct, and stay with dates that stay" (
  first: Phrase,
  later: Phrases,
) {
  var from = day("2027-01-01")
  var timeline = Timeline.new(Pattern.read(first.text, from))
  for (gap, phrase) in later {
    before = Map.of_pairs(meetings(timeline))
    from = from.plus_days(gap) else panic("it's still 2027")
    expect timeline.add(Change { line: 1, from, value: Pattern.read(phrase.text, from) })

    after = meetings(timeline)
    expect Set.of(after.map(meeting => meeting.1)).size == after.size
    for (date, identity) in after { expect (before.get(date) else identity) == identity }
  }
}
