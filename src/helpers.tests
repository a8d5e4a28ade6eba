import time { Date }
import ./dates
import ./occurrence { Occurrence }
import ./slot { Times }

pub fn day(text: Str) -> Date { Date.parse(text) else panic("a test's dates are valid") }

pub fn offset_text(minutes: Int) -> Text {
  "{if minutes < 0 { "-" } else { "+" }}{dates.minute_text(minutes.abs())}"
}

pub fn times_of(meeting: Occurrence) -> Times {
  :timed(slot) = meeting.when else panic("a meeting has hours")
  slot.times
}

pub const london = """
  starts 2027-01-01 at +00:00
  change 2027-03-28 01:00 to +01:00
  change 2027-10-31 02:00 to +00:00
  ends 2027-12-31
  """

pub const school: Str = embed "../example/school.plan"

// A plan whose one series, choir, meets on Thursdays in 2027. `more` begins on line 8.
pub fn choir_with(more: Str) -> Text {
  """
    calendar test.example: Test
    audience singers: Singers
    series choir: Choir
      for singers
      meets every Thursday
      at 19:00 to 20:00
      starts 2027-01-01
    {more}
    """
}

// An event called gala, for the singers in `choir_with`. Its dates are on its third line.
pub fn gala(days: Str, more: Str = "") -> Text {
  "event gala: Gala\n for singers\n dates {days}\n{more}"
}
