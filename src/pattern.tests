import ./helpers { day }

// The first four dates of a pattern.
fn first_dates(phrase: Str, starts: Str = "2027-01-01") -> Text {
  pattern = Pattern.read(phrase, day(starts))
  dates = day("1960-01-01").through(day("2032-01-01")).filter(date => pattern.gives(date))
  dates.first_items(4).map(date => "{date}").join(" ")
}

test "weekly patterns" {
  expect first_dates(each("every Friday", "friday weekly", "Friday every week"))
    == "2027-01-01 2027-01-08 2027-01-15 2027-01-22"
  expect first_dates("every Sunday, Monday and Wednesday")
    == "2027-01-03 2027-01-04 2027-01-06 2027-01-10"
  expect first_dates("Monday every 3 weeks") == "2027-01-04 2027-01-25 2027-02-15 2027-03-08"
}

test "every other week counts from the first meeting, and weeks begin on Monday" {
  expect first_dates(each("every other Tuesday", "Tuesday every other week"))
    == "2027-01-05 2027-01-19 2027-02-02 2027-02-16"
  expect first_dates("every other Monday and Sunday")
    == "2027-01-03 2027-01-11 2027-01-17 2027-01-25"
  expect first_dates("every other Monday and Sunday", "1969-12-20")
    == "1969-12-21 1969-12-29 1970-01-04 1970-01-12"
}

test "monthly patterns" {
  expect first_dates("the last Thursday monthly") == "2027-01-28 2027-02-25 2027-03-25 2027-04-29"
  expect first_dates("first and third Monday monthly")
    == "2027-01-04 2027-01-18 2027-02-01 2027-02-15"
  expect first_dates("day 15 every 3 months", "2027-01-16")
    == "2027-02-15 2027-05-15 2027-08-15 2027-11-15"
  expect first_dates("last day monthly", "2028-01-01")
    == "2028-01-31 2028-02-29 2028-03-31 2028-04-30"
}

test "a month that lacks the day is passed over" {
  expect first_dates("day 31 monthly") == "2027-01-31 2027-03-31 2027-05-31 2027-07-31"
  expect first_dates("fifth Friday monthly") == "2027-01-29 2027-04-30 2027-07-30 2027-10-29"
}

test "other phrases are refused" {
  phrase = each(
    "",
    "every",
    "monthly",
    "Thursday monthly",
    "last Thursday",
    "last Thursday weekly",
    "day 32 monthly",
    "Monday every 0 weeks",
    "Monday every 100 weeks",
    "Monday weekly monthly",
    "every Monday Funday",
    "sixth Monday monthly",
  )
  expect Pattern.read(phrase, day("2027-01-01")) fails source.BadPhrase { .. }
}

expect Pattern.read("every Monday", day("9999-12-31")) fails source.BadPhrase { .. }

// The claims say which dates a Pattern gives, so all that's left to test is which one a phrase is.
test "every day of the week or month is read as itself, at any interval" {
  (interval, weeks, months) = each(
    (1, "weekly", "monthly"),
    (2, "every other week", "every other month"),
    (99, "every 99 weeks", "every 99 months"),
  )

  var cases: List<(Text, Days)> = [("last day {months}", :last_of_month)]
  for number in 1..=31 { cases.push(("day {number} {months}", :day_of_month(number))) }
  for weekday in Weekday.all {
    cases.push(("{weekday.title} {weeks}", :of_week([weekday])))
    for ordinal in Ordinal.all {
      cases.push(
        ("{ordinal.name} {weekday.title} {months}", :weekdays_of_month([ordinal], weekday))
      )
    }
  }

  for (phrase, days) in cases {
    pattern = Pattern.read(phrase, day("2027-01-01"))
    expect pattern.days == days and pattern.interval == interval
  }
}

test "the second last Friday isn't read as the second and the last" {
  expect Pattern.read("second last Friday monthly", day("2027-01-01")) fails source.BadPhrase { .. }
}

table Joint   | text: Str    | makes_a_list: Bool {
  space       | " "          | false
  the         | " the "      | false
  comma       | ","          | true
  comma_space | ", "         | true
  word        | " and "      | true
  both        | ", AND the " | true
}

type MoreOrdinals = List<(Joint, Ordinal)> where it.size <= 3

test "several weeks of a month are read only from a list of them" (
  first: Ordinal,
  more: MoreOrdinals,
) {
  listed = more.map(((joint, ordinal)) => "{joint.text}{ordinal.name}").join("")
  phrase = "{first.name}{listed} Friday monthly"
  if more.all(((joint, _)) => joint.makes_a_list) {
    named =
      Set.of([first] + more.map(((_, ordinal)) => ordinal)).keys().sorted_by(each => Int(each))
    expect Pattern.read(phrase, day("2027-01-01")).days == :weekdays_of_month(named, :friday)
  } else {
    expect Pattern.read(phrase, day("2027-01-01")) fails source.BadPhrase { .. }
  }
}
