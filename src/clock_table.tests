import zone
import ./helpers { day, london, offset_text }

fn in_utc(text: Str, date: Str, minute: Str) -> Text {
  instant = ClockTable.read(text).instant_of(reading(day(date), source.read_minute(minute)))
  time.format(Moment.from_seconds(instant * 60)).first_bytes(16)
}

test "the same local hour is another hour in UTC once the clocks have changed" {
  expect in_utc(london, "2027-03-27", "19:00") == "2027-03-27T19:00"
  expect in_utc(london, "2027-03-28", "19:00") == "2027-03-28T18:00"
  expect in_utc(london, "2027-10-31", "19:00") == "2027-10-31T19:00"
}

test "a skipped time is late by the size of the jump" {
  expect in_utc(london, "2027-03-28", "00:59") == "2027-03-28T00:59"
  expect in_utc(london, "2027-03-28", "01:00") == "2027-03-28T01:00"
  expect in_utc(london, "2027-03-28", "01:30") == "2027-03-28T01:30"
  expect in_utc(london, "2027-03-28", "02:00") == "2027-03-28T01:00"
}

test "a repeated time is the first of the two" {
  expect in_utc(london, "2027-10-31", "01:59") == "2027-10-31T00:59"
  expect in_utc(london, "2027-10-31", "02:00") == "2027-10-31T02:00"
}

test "offsets can be negative or part of an hour, and a change can skip a whole day" {
  newfoundland = "starts 2027-01-01 at -03:30\nends 2027-01-31"
  expect in_utc(newfoundland, "2027-01-05", "22:00") == "2027-01-06T01:30"

  samoa = "starts 2011-10-01 at -10:00\nchange 2011-12-30 00:00 to +14:00\nends 2012-01-31"
  expect in_utc(samoa, "2011-12-30", "12:00") == "2011-12-30T22:00"
  expect in_utc(samoa, "2011-12-31", "12:00") == "2011-12-30T22:00"
}

test "a mistake in the table names its line" {
  (good, bad, number) = each(
    ("starts", "begins", 1),
    ("at +00:00", "at 00:00", 1),
    ("at +00:00", "+00:00", 1),
    ("2027-01-01", "0000-01-01", 1),
    ("2027-03-28", "2026-03-28", 2),
    ("to +01:00", "+01:00", 2),
    ("2027-10-31 02:00", "2027-03-28 02:30", 3),
    ("ends 2027-12-31", "", 3),
    ("2027-12-31", "2027-10-30", 4),
  )
  expect ClockTable.read(london.replace(good, bad)) fails Mistake { line, .. } and line == number
}

expect ClockTable.read("") fails Mistake { line: 1, .. }

type Quarters = Int where -48 <= it <= 56
type Changes = List<(Minute, Quarters)> where it.size <= 4

test "any table agrees with the zone library" (first: Quarters, changes: Changes) {
  var text = "starts 2027-01-01 at {offset_text(first * 15)}\n", before = Int(first) * 15
  var theirs = List<(Moment, zone.Offset)>()
  for at, (minute, quarters) in changes {
    date = day("2027-01-01").with_day(3 + 4 * at)
    text += "change {date} {dates.minute_text(minute)} to {offset_text(quarters * 15)}\n"
    moment = date.start_of_day() + 1m * (minute - before)
    theirs.push((moment, zone.Offset { seconds: quarters * 900, name: "" }))
    before = quarters * 15
  }

  ours = ClockTable.read(text + "ends 2027-01-31")
  reference = zone.Zone.from_changes(zone.Offset { seconds: first * 900, name: "" }, theirs)
  for date in day("2027-01-01").through(day("2027-01-18")) {
    for minute in 0..minutes_per_day by 30 {
      wall = zone.LocalTime { date, time: time.TimeOfDay.from_ms_since_midnight(minute * 60_000) }
      expected = match reference.to_moment(wall) {
        :unique(moment) | :ambiguous(moment, _) | :skipped(_, moment) => moment
      }

      expect ours.instant_of(reading(date, minute)) * 60 == expected.seconds()
    }
  }
}
