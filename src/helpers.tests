import time { Date }
import ./dates
import ./occurrence { Occurrence }
import ./slot { Times }

pub fn day(text: Str) -> Date { Date.parse(text) else panic("a test's dates are valid") }

pub fn offset_text(minutes: Int) -> Text {
  "{if minutes < 0 { "-" } else { "+" }}{dates.minute_text(minutes.abs())}"
}

pub fn times_of(occurrence: Occurrence) -> Times {
  :timed(slot) = occurrence.when else panic("the test gave it hours")
  slot.times
}

pub const london = """
  starts 2027-01-01 at +00:00
  change 2027-03-28 01:00 to +01:00
  change 2027-10-31 02:00 to +00:00
  ends 2027-12-31
  """

pub const school: Str = embed "../example/school.plan"

// A plan whose one series, choir, meets on Thursdays in 2027. `more` begins on line 8.
pub fn choir_with(more: Str) -> Text {
  """
    calendar test.example: Test
    audience singers: Singers
    series choir: Choir
      for singers
      meets every Thursday
      at 19:00 to 20:00
      starts 2027-01-01
    {more}
    """
}

// An event called gala, for the singers in `choir_with`. Its dates are on its third line.
pub fn gala(days: Str, more: Str = "") -> Text {
  "event gala: Gala\n for singers\n dates {days}\n{more}"
}

// A plan whose choir meets on every other Tuesday of a term with a break. `more` begins on line 13.
pub fn spring_choir_with(more: Str, starts: Str = "2027-01-05") -> Text {
  """
    calendar riverside.example: Riverside School
    audience parents: Parents
    term spring: Spring term
      dates 2027-01-05 to 2027-03-26
    break february: February half term
      dates 2027-02-15 to 2027-02-19
    series choir: Choir
      for parents
      meets every other Tuesday
      during term
      at 17:30 to 18:30
      starts {starts}
    {more}
    """
}

// A plan with two audiences and nothing for them. `more` begins on line 4.
pub fn riverside_with(more: Str) -> Text {
  """
    calendar riverside.example: Riverside School
    audience staff: Staff
    audience parents: Parents
    {more}
    """
}
