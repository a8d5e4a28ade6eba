import ./dates
import ./helpers { choir_with, day }
import ./plan_file { read, refusal }
import ./series { Hours }
import ./source { Mistake }

test "hours that come after a move's place aren't taken for part of it" {
  more = " move 2027-01-07 to 2027-01-08 in Main hall at 10:00 to 11:00"
  expect refusal(choir_with(more)).starts_with("8: hours can't follow a place")
}

test "a place can name a time where the hours have already been given" {
  choir = read(choir_with("""
      place Gate at 18:45
      move 2027-01-07 to 2027-01-08 at 10:00 to 11:00 in Gate at 09:45
    """)).series[0]
  expect choir.place.first == "Gate at 18:45"
  expect choir.move_of(day("2027-01-07"))?.place == "Gate at 09:45"
}

table Place | text: Str {
  plain     | "Hall"
  with_at   | "The Inn at Eyam in town"
  address   | "Flat 2 at 10 High Street"
  numbered  | "Room 2:15"
}

type Layout = move_hours_first | move_place_first | change_place_first | changes_apart

test "hours that are written beside a place reach the meeting, or else the line is refused" (
  layout: Layout,
  place: Place,
  start: dates.Minute,
  has_end: Bool,
  has_two_digits: Bool,
) {
  hours = Hours { start, end: (start + 45) % dates.minutes_per_day }
  first = dates.minute_text(start)
  written = (if has_two_digits { first } else { "{first.trim_prefix("0")}" })
    + if has_end { " to {dates.minute_text(hours.end)}" } else { "" }
  text = choir_with(match layout {
    :move_hours_first => " move 2027-01-07 to 2027-01-08 at {written} in {place.text}"
    :move_place_first => " move 2027-01-07 to 2027-01-08 in {place.text} at {written}"
    :change_place_first => " from 2027-01-07 place {place.text} at {written}"
    :changes_apart => " from 2027-01-07 at {written}\n from 2027-01-07 place {place.text}"
  })

  if layout is :move_hours_first | :changes_apart and has_end and written.starts_with(first) {
    (choir, date) = (read(text).series[0], day("2027-01-07"))
    expect choir.hours_of(date) == hours
    expect (choir.move_of(date)?.place else choir.place.on(date)) == place.text
  } else {
    expect read(text) fails Mistake { line: 8, .. }
  }
}

// These are the pieces of a name that may have hours in it, such as "Hall (from 6 pm)".
table Lead   | text: Str               | ends_a_word: Bool {
  nothing    | ""                      | true
  space      | "Hall "                 | true
  no_break   | "Hall\u{a0}"            | true
  bracket    | "Hall ("                | true
  dash       | "Hall–"                 | true
  emoji      | "Hall \u{2600}\u{fe0f}" | true
  earlier_at | "Inn at Eyam at "       | true
  letter     | "Fl"                    | false
  accented   | "Lauré"                 | false
  combining  | "Laure\u{301}"          | false
}

table Word   | text: Str | introduces_hours: Bool {
  at         | "at"      | true
  from       | "from"    | true
  upper_at   | "AT"      | true
  title_from | "From"    | true
  other      | "room"    | false
  longer     | "atrium"  | false
}

table Figure     | text: Str                 | is_time: Bool {
  colon          | "18:00 to 20:00"          | true
  bare_colon     | "6:"                      | true
  full_stop      | "18.00"                   | true
  one_decimal    | "6.5"                     | true
  many_digits    | "99999999999999999999:00" | true
  morning        | "9am"                     | true
  evening        | "6PM)"                    | true
  range          | "6pm-8pm"                 | true
  apart          | "6 pm sharp"              | true
  no_break       | "11\u{202f}Am"            | true
  number         | "10"                      | false
  last_full_stop | "10. Ring twice"          | false
  street         | "10 Amber Road"           | false
  accented       | "10 Amélie Road"          | false
  joined         | "6pmx"                    | false
  dotted         | "6 p.m."                  | false
  no_digits      | "pm"                      | false
  no_hour        | ":30"                     | false
  letter_first   | "B2.14"                   | false
}

// The lines that end in a name. Its hours are refused where `noun` says what they'd be lost in.
table NamingLine | text: Str                              | noun: Str {
  move           | "move 2027-01-07 to 2027-01-08 in"     | "place"
  also           | "also 2027-01-09 in"                   | "place"
  new_place      | "from 2027-01-07 place"                | "place"
  new_title      | "from 2027-01-07 title"                | "title"
  timed_move     | "move 2027-01-07 to 2027-01-08 at 10:00 to 11:00 in" | ""
  timed_also     | "also 2027-01-09 at 10:00 to 11:00 in" | ""
  first_place    | "place"                                | ""
}

// Expects the line to be refused if the name's hours would be lost, and else to keep the whole
// name.
fn expect_name(line: NamingLine, name: Str, has_hours: Bool) {
  text = choir_with(" {line.text} {name}")
  if has_hours and not line.noun.is_empty() {
    expect refusal(text).cut_text(": put").0 == "8: hours can't follow a {line.noun}"
    return
  }

  (choir, date) = (read(text).series[0], day("2027-01-07"))
  kept = match line {
    :move | :timed_move => choir.move_of(date)?.place
    :also | :timed_also => choir.extras.get(day("2027-01-09"))?.place
    :new_place | :first_place => some(choir.place.on(date))
    :new_title => some(choir.title.on(date))
  }

  expect kept == name.words().list().join(" ")
}

test "a name is refused just when it has 'at' or 'from' before a time, on a line with no hours" {
  for line in NamingLine.all {
    for lead in Lead.all {
      for word in Word.all {
        for figure in Figure.all {
          has_hours = lead.ends_a_word and word.introduces_hours and figure.is_time
          expect_name(line, "{lead.text}{word.text} {figure.text}", has_hours)
        }
      }
    }
  }
}

test "spaces of any kind can come before a time, and before its 'pm'" {
  spaces = "\t \u{a0}\u{1680}\u{2000}\u{2001}\u{2002}\u{2003}\u{2004}\u{2005}\u{2006}\u{2007}"
    + "\u{2008}\u{2009}\u{200a}\u{200b}\u{202f}\u{205f}\u{3000}\u{feff}"
  line = each(NamingLine.all)
  for space in spaces.chars {
    for gap in ["{space}", " {space}", "{space}{space} "] {
      expect_name(line, "Hall at{gap}18:00", true)
      expect_name(line, "Hall{gap}from 6{gap}pm", true)
      expect_name(line, "Hall at{gap}10{gap}Amber Road", false)
    }
  }

  expect_name(line, "Hall at18:00", false)
}

test "a heading's title and an event's place may have a time in them" {
  plan =
    read(choir_with("event tea: Tea at 4pm\n for singers\n dates 2027-03-01\n place Gate at 3.45"))
  expect (plan.entries[0].title[..], plan.entries[0].place[..]) == ("Tea at 4pm", "Gate at 3.45")
  expect read(choir_with("").replace(": Choir", ": Choir at 7pm")).series[0].title.first
    == "Choir at 7pm"
}
