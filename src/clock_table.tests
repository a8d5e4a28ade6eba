import ./helpers { day, london }

fn in_utc(text: Str, date: Str, minute: Str) -> Text {
  instant = ClockTable.read(text).instant_of(reading(day(date), source.read_minute(minute)))
  time.format(Moment.from_seconds(instant * 60)).first_bytes(16)
}

test "the same local hour is another hour in UTC once the clocks have changed" {
  expect in_utc(london, "2027-03-27", "19:00") == "2027-03-27T19:00"
  expect in_utc(london, "2027-03-28", "19:00") == "2027-03-28T18:00"
  expect in_utc(london, "2027-10-31", "19:00") == "2027-10-31T19:00"
}

test "a skipped time is late by the size of the jump" {
  expect in_utc(london, "2027-03-28", "00:59") == "2027-03-28T00:59"
  expect in_utc(london, "2027-03-28", "01:00") == "2027-03-28T01:00"
  expect in_utc(london, "2027-03-28", "01:30") == "2027-03-28T01:30"
  expect in_utc(london, "2027-03-28", "02:00") == "2027-03-28T01:00"
}

test "a repeated time is the first of the two" {
  expect in_utc(london, "2027-10-31", "01:59") == "2027-10-31T00:59"
  expect in_utc(london, "2027-10-31", "02:00") == "2027-10-31T02:00"
}

test "offsets can be negative or part of an hour, and a change can skip a whole day" {
  newfoundland = "starts 2027-01-01 at -03:30\nends 2027-01-31"
  expect in_utc(newfoundland, "2027-01-05", "22:00") == "2027-01-06T01:30"

  samoa = "starts 2011-10-01 at -10:00\nchange 2011-12-30 00:00 to +14:00\nends 2012-01-31"
  expect in_utc(samoa, "2011-12-30", "12:00") == "2011-12-30T22:00"
  expect in_utc(samoa, "2011-12-31", "12:00") == "2011-12-30T22:00"
}

test "a mistake in the table names its line" {
  (good, bad, number) = each(
    ("starts", "begins", 1),
    ("at +00:00", "at 00:00", 1),
    ("2027-01-01", "0000-01-01", 1),
    ("2027-03-28", "2026-03-28", 2),
    ("to +01:00", "+01:00", 2),
    ("2027-10-31 02:00", "2027-03-28 02:30", 3),
    ("ends 2027-12-31", "", 3),
    ("2027-12-31", "2027-10-30", 4),
  )
  expect ClockTable.read(london.replace(good, bad)) fails Mistake { line, .. } and line == number
}

expect ClockTable.read("") fails Mistake { line: 1, .. }
