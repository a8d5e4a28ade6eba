// Writes a feed in the iCalendar format (RFC 5545).
//
// Each occurrence is a VEVENT of its own, so no calendar app has to expand a pattern. Its times are
// in UTC, so none has to know the organization's clock changes. An all-day entry is in whole dates,
// which no clock can shift.
import time { Date }
import zone
import ./clock_table { Instant }
import ./occurrence { Occurrence }

const max_line_bytes = 75

// A calendar has to hold at least one component, so one with no occurrences gets this.
const placeholder = [
  "BEGIN:VTIMEZONE",
  "TZID:UTC",
  "BEGIN:STANDARD",
  "DTSTART:19700101T000000",
  "TZOFFSETFROM:+0000",
  "TZOFFSETTO:+0000",
  "END:STANDARD",
  "END:VTIMEZONE",
]

pub fn feed(title: Str, occurrences: [Occurrence], now: Moment) -> Text {
  var out = ""
  add_line(edit out, "BEGIN:VCALENDAR")
  add_line(edit out, "VERSION:2.0")
  add_line(edit out, "PRODID:-//calfeeds//EN")
  add_line(edit out, "METHOD:PUBLISH")
  add_line(edit out, "X-WR-CALNAME:{escape(title)}")

  stamp = moment_text(now)
  for occurrence in occurrences { add_vevent(edit out, occurrence, stamp) }
  if occurrences.is_empty() {
    for line in placeholder { add_line(edit out, line) }
  }

  add_line(edit out, "END:VCALENDAR")
  out
}

fn add_vevent(edit out: Text, occurrence: Occurrence, stamp: Str) {
  // Some apps ignore STATUS, so the title says it too.
  (status, prefix) = if occurrence.status is :cancelled {
    ("CANCELLED", "Cancelled: ")
  } else {
    ("CONFIRMED", "")
  }

  add_line(edit out, "BEGIN:VEVENT")
  add_line(edit out, "UID:{occurrence.id}")
  add_line(edit out, "DTSTAMP:{stamp}")
  match occurrence.when {
    :timed(slot) => {
      add_line(edit out, "DTSTART:{instant_text(slot.times.start)}")
      add_line(edit out, "DTEND:{instant_text(slot.times.end)}")
    }
    :all_day(span) => {
      after = span.last.plus_days(1) else panic("a plan that reaches the last date is refused")
      add_line(edit out, "DTSTART;VALUE=DATE:{date_text(span.first)}")
      add_line(edit out, "DTEND;VALUE=DATE:{date_text(after)}")
      add_line(edit out, "TRANSP:TRANSPARENT")  // It doesn't mark its reader as busy.
    }
  }

  add_line(edit out, "SUMMARY:{prefix}{escape(occurrence.title)}")
  if not occurrence.place.is_empty() { add_line(edit out, "LOCATION:{escape(occurrence.place)}") }
  if occurrence.about is :series(_, sentence) | :event(sentence) {
    add_line(edit out, "DESCRIPTION:{escape(sentence)}")
  }

  add_line(edit out, "STATUS:{status}")
  add_line(edit out, "END:VEVENT")
}

fn moment_text(moment: Moment) -> Text { zone.format("%Y%m%dT%H%M%SZ", moment) }

fn date_text(date: Date) -> Text { "{date}".replace("-", "") }

fn instant_text(instant: Instant) -> Text { moment_text(Moment.from_seconds(instant * 60)) }

// Line breaks would need escaping too, but a plan's text can't hold any.
fn escape(text: Str) -> Text {
  text.replace(`\`, `\\`).replace(";", `\;`).replace(",", `\,`)
}

// A long line is folded between two characters, and goes on after a space.
fn add_line(edit out: Text, line: Str) {
  var rest = line, room = max_line_bytes
  while rest.size > room {
    piece = rest.first_bytes(room)
    out.add(piece)
    out.add("\r\n ")
    rest = rest[piece.size..]
    room = max_line_bytes - 1
  }

  out.add(rest)
  out.add("\r\n")
}
