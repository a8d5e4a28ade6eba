import ./helpers { choir_with, day, gala }
import ./plan_file

fn choir_sentence(more: Str) -> Text { sentence(plan_file.read(choir_with(more)).series[0]) }

test "each kind of pattern" {
  (phrase, expected) = each(
    ("every Friday, Monday, Tuesday", "every Monday, Tuesday and Friday"),
    ("Tuesday every 2 weeks", "every other Tuesday"),
    ("every other Monday and Friday", "on Monday and Friday every other week"),
    ("Monday every 3 weeks", "on Monday every 3rd week"),
    ("last and second Sunday monthly", "on the second and last Sunday of every month"),
    ("day 22 every 12 months", "on the 22nd of every 12th month"),
    ("day 4 every 20 months", "on the 4th of every 20th month"),
    ("day 31 monthly", "on the 31st of every month that has one"),
    ("day 28 every other month", "on the 28th of every other month"),
    ("day 29 every 12 months", "on the 29th of every 12th month (if it has one)"),
    ("last day every other month", "on the last day of every other month"),
  )
  expect pattern_text(Pattern.read(phrase, day("2027-01-01"))) == expected
}

fn number_in(word: Str) -> Int {
  word.trim_chars(ascii_set("stndrh.")).to_int() else panic("'{word}' isn't a number")
}

// The dates up to `last` on which someone would come, going only by a sentence such as "Meets on
// the 31st of every other month from 19:00 to 20:00 starting 31 January 2027."
fn dates_as_read(text: Str, last: time.YearMonth) -> List<Date> {
  ["Meets", "on", "the", nth_day, "of", "every", step, .., _, name, year] =
    text.words().list() else panic("the sentence has another shape")
  wanted = number_in(nth_day)
  interval = match step {
    "month" => 1
    "other" => 2
    else => number_in(step)
  }

  month = 1 + (time.month_names.find(name) else panic("there's no such month"))

  // "That has one" narrows the months before they're counted. Anything else leaves them all.
  var months = Date { year: number_in(year), month, day: 1 }.year_month().through(last)
  if text.contains("month that has one") { months.retain(each => wanted <= each.last_day().day) }

  var found = List<Date>()
  for at in 0..months.size by interval {
    if wanted <= months[at].last_day().day {
      found.push(months[at].first_day().with_day(wanted))
    } else {
      expect text.contains("(if it has one)")
    }
  }

  found
}

test "someone who goes by the sentence for a day of the month comes on just the series' dates" {
  interval = each(1, 2, 3, 4, 5, 6, 7, 11, 12, 13, 21, 48)
  window = Span { first: day("2027-01-01"), last: day("2036-12-31") }
  for number in [1, 2, 3, 15, 28, 29, 30, 31] {
    for month in 1..=12 {
      text = choir_with("")
        .replace("every Thursday", "day {number} every {interval} months")
        .replace("2027-01-01", "2028-{month.zero_pad(2)}-01")
      choir = plan_file.read(text).series[0]
      expect dates_as_read(sentence(choir), window.last.year_month())
        == choir.listings(window).values()
    }
  }
}

test "the sentence follows changes, and leaves out those that come after the end" {
  more = " from 2027-03-01 at 23:00 to 01:00\n from 2027-06-01 meets every Monday\n ends 2027-05-31"
  expect choir_sentence(more)
    == "Meets every Thursday from 19:00 to 20:00 between 7 January 2027 and 28 February 2027, then "
      + "every Thursday from 23:00 to 01:00 the next day between 4 March 2027 and 31 May 2027."
}

test "only the breaks and exceptions that affect the series are mentioned" {
  more = """
      cancel 2027-01-14
      cancel 2027-01-21
      cancel 2027-01-22
    break snow: the snow
      dates 2027-01-07
    break fair: the fair
      dates 2027-01-09
    """
  expect choir_sentence(more)
    == "Meets every Thursday from 19:00 to 20:00 starting 28 January 2027, except during the "
      + "snow, with 2 meetings cancelled."
}

test "the sentence doesn't start on a date from which the meeting was moved" {
  expect choir_sentence(" move 2027-01-07 to 2027-01-20")
    == "Meets every Thursday from 19:00 to 20:00 starting 14 January 2027, with 1 meeting moved."
}

test "a first meeting that's only moved to another room is still the start" {
  expect choir_sentence(" move 2027-01-07 to 2027-01-07 in Hall")
    == "Meets every Thursday from 19:00 to 20:00 starting 7 January 2027, with 1 meeting moved."
}

test "the sentence doesn't start on a cancelled meeting" {
  expect choir_sentence(" ends 2027-01-31\n cancel 2027-01-07")
    == "Meets every Thursday from 19:00 to 20:00 between 14 January 2027 and 31 January 2027, with "
      + "1 meeting cancelled."
}

test "a later spell passes over its cancelled and moved meetings too" {
  more = """
      from 2027-02-01 meets every other Wednesday
      cancel 2027-02-03
      move 2027-02-17 to 2027-02-18
    """
  expect choir_sentence(more)
    == "Meets every Thursday from 19:00 to 20:00 between 7 January 2027 and 31 January 2027, then "
      + "every other Wednesday from 19:00 to 20:00 starting 3 March 2027, with 1 meeting moved and "
      + "1 meeting cancelled."
}

test "a spell whose meetings are all cancelled is left out, and they're still counted" {
  (more, expected) = each(
    ("ends 2027-01-14", "Has no regular meetings"),
    (
      "from 2027-01-15 at 18:00 to 19:00",
      "Meets every Thursday from 18:00 to 19:00 starting 21 January 2027",
    ),
  )
  expect choir_sentence(" cancel 2027-01-07\n cancel 2027-01-14\n {more}")
    == "{expected}, with 2 meetings cancelled."
}

expect choir_sentence(" ends 2027-01-02") == "Has no regular meetings."

test "an extra meeting doesn't start a spell, or bring a break into the sentence" {
  more = """
      also 2027-01-02
      also 2027-01-09
      also 2027-02-06
      from 2027-02-01 at 10:00 to 11:00
      ends 2027-01-31
    break fair: the fair
      dates 2027-01-09
    """
  expect choir_sentence(more)
    == "Meets every Thursday from 19:00 to 20:00 between 7 January 2027 and 31 January 2027, with "
      + "2 extra meetings."
}

// Walking through these a day at a time would take the test far past its limit.
test "breaks, terms and gaps of thousands of years are passed over at once" {
  (breaks, terms, ends, expected) = each(
    ("2027-06-01 to 9999-12-31", "", "", "starting 7 January 2027, except during B"),
    ("2027-01-01 to 9000-01-01", "", "", "starting 2 January 9000, except during B"),
    ("0001-01-01 to 2027-01-31", "", "", "starting 4 February 2027, except during B"),
    ("0001-01-01 to 2026-12-31", "", "", "starting 7 January 2027"),
    ("2028-01-01 to 9999-12-31", "", "2027-06-30", "between 7 January 2027 and 30 June 2027"),
    ("2028-01-01 to 9999-12-31", "2027-01-07", "", "starting 7 January 2027, only during T"),
    ("2027-01-07", "9000-01-01 to 9999-12-31", "", "starting 2 January 9000, only during T"),
  )

  var more = if ends == "" { "" } else { " ends {ends}\n" }
  if terms != "" { more += " during t\nterm t: T\n dates {terms}\n" }
  choir = plan_file.read(choir_with("{more}break b: B\n dates {breaks}")).series[0]
  for _ in 0..5000 {
    expect sentence(choir) == "Meets every Thursday from 19:00 to 20:00 {expected}."
  }
}

test "an event's sentence gives its days, its hours and whether it's off" {
  (days, more, expected) = each(
    (
      "2027-12-31",
      " at 22:00 to 01:00",
      "On Friday 31 December 2027 from 22:00 to 01:00 the next day.",
    ),
    ("2027-03-28", " at 01:30 to 02:30", "On Sunday 28 March 2027 from 01:30 to 02:30."),
    ("2027-03-01 to 2027-03-01", " place Hall", "On Monday 1 March 2027, all day."),
    (
      "2027-12-31 to 2028-01-01",
      " cancelled",
      "From Friday 31 December 2027 to Saturday 1 January 2028 (cancelled).",
    ),
  )
  expect event_sentence(plan_file.read(choir_with(gala(days, more))).entries[0]) == expected
}
