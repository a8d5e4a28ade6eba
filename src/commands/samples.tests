// Parts of plans, and their sentences, that several tests of the commands use.

// How the sentence of `choir_with` begins.
pub const choir_meets = "Choir: Meets every Thursday from 19:00 to 20:00 starting 7 January 2027"

// These two lines keep that choir to the four Thursdays from 7 January.
pub const in_january = " place Library\n ends 2027-01-31"

pub const january_meets =
  "Choir: Meets every Thursday from 19:00 to 20:00 between 7 January 2027 and 31 January 2027"

// This break includes the second of those Thursdays.
pub const closure = "break snow: the closure\n dates 2027-01-11 to 2027-01-15"

// The sentence of `spring_choir_with`.
pub fn spring_choir_sentence(counts: Str, range: Str = "starting 5 January 2027") -> Text {
  "Choir: Meets every other Tuesday from 17:30 to 18:30 {range}, only during Spring term, "
    + "except during February half term, with {counts}.\n"
}

// A series for `riverside_with`.
pub const spring_club = """
  series club: Club
    for parents
    meets every Thursday
    at 19:00 to 20:00
    starts 2027-01-07
    ends 2027-03-31
  """
