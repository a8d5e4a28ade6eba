// Describes in plain English when a series meets, or when an event is.
import time { Date }
import ./dates { Span, minute_text }
import ./entry { Entry }
import ./pattern { Pattern, Weekday }
import ./series { Hours, Series, is_due, is_during, keeps_extras_apart, meeting_date }

pub fn sentence(series: Series) -> Text {
  proved require keeps_extras_apart(series)

  routines = routines(series)
  var parts = List<Text>()
  if routines.is_empty() {
    parts.push("Has no regular meetings")
  } else {
    parts.push("Meets {routines.join(", then ")}")
    parts += limits(series)
  }

  if counts(series) is some(text) { parts.push(text) }
  "{parts.join(", ")}."
}

pub fn event_sentence(event: Entry) -> Text {
  first = day_text(event.span.first)
  timing = match event.hours {
    some(hours) => "On {first} {hours_text(hours)}"
    none if event.span.first == event.span.last => "On {first}, all day"
    none => "From {first} to {day_text(event.span.last)}"
  }

  "{timing}{if event.is_cancelled { " (cancelled)" } else { "" }}."
}

// Describes each spell in which the pattern and the hours stay the same. It gives the spell's first
// meeting, since "every other Tuesday" doesn't say which Tuesdays.
fn routines(series: Series) -> List<Text> {
  proved require keeps_extras_apart(series)

  var starts = [series.pattern.first.starts]
    + series.pattern.changes.map(change => change.from)
    + series.hours.changes.map(change => change.from)
  starts.sort()
  starts.dedup()

  dates.spans_from(starts).filter_map(spell => {
    first = try first_regular_meeting(series, spell)
    days = pattern_text(series.pattern.on(first))
    last = min(spell.last, series.ends else spell.last)
    range = if last == dates.last_date {
      "starting {date_text(first)}"
    } else {
      "between {date_text(first)} and {date_text(last)}"
    }

    "{days} {hours_text(series.hours.on(first))} {range}"
  })
}

// Whether someone who turns up on this date, at the series' usual hours, finds a regular meeting.
spec fn takes_place(series: Series, date: Date) -> Bool {
  is_due(series, date)
    and meeting_date(series, date) == date
    and match series.exceptions.get(date)?.action {
      none => true
      some(:cancel) => false
      some(:move(move)) => if move.hours is some(hours) { hours == series.hours.on(date) }
    }
}

// Passes over moved and cancelled meetings, so that the sentence sends nobody to an empty room.
fn first_regular_meeting(series: Series, span: Span) -> Date? {
  proved require keeps_extras_apart(series)
  claim if result is some(first) { span.has(first) and takes_place(series, first) }

  // It's the earliest, apart from any that's held in a break.
  claim every other: Date {
    if span.has(other) and takes_place(series, other) and not is_during(series.breaks, other) {
      result is some(first) and first <= other
    }
  }

  var date = try series.first_meeting(span)
  while series.is_cancelled(date) or not keeps_its_time(series, date) {
    invariant every other: Date {
      if span.first <= other < date and takes_place(series, other) {
        is_during(series.breaks, other)
      }
    }

    date = try series.first_meeting(Span { first: try date.plus_days(1), last: span.last })
  }

  date
}

// A move may change just the place.
fn keeps_its_time(series: Series, planned: Date) -> Bool {
  series.listed_date(planned) == planned and series.hours_of(planned) == series.hours.on(planned)
}

fn limits(series: Series) -> List<Text> {
  var parts = List<Text>()
  if not series.terms.is_empty() {
    parts.push("only during {list_text(series.terms.map(term => term.title))}")
  }

  breaks = series.breaks.filter(period => interrupts(period.span, series))
  if not breaks.is_empty() {
    parts.push("except during {list_text(breaks.map(period => period.title))}")
  }

  parts
}

fn interrupts(span: Span, series: Series) -> Bool {
  first = max(span.first, series.pattern.first.starts)
  series.first_regular_date(Span { first, last: span.last }) is not none
}

// Counts the extra, moved and cancelled meetings. It gives no dates, so a moved meeting's old one
// isn't shown.
fn counts(series: Series) -> Text? {
  listed = series.exceptions.keys().filter(planned => series.listed_date(planned) is not none)
  cancelled = listed.count(planned => series.is_cancelled(planned))
  phrases = [
    (series.listed_extras().size, "extra meeting", "extra meetings"),
    (listed.size - cancelled, "meeting moved", "meetings moved"),
    (cancelled, "meeting cancelled", "meetings cancelled"),
  ]
    .filter(((count, _, _)) => count > 0)
    .map(((count, one, many)) => count.with_noun(one, many))
  if phrases.is_empty() { none } else { "with {list_text(phrases)}" }
}

fn pattern_text(pattern: Pattern) -> Text {
  months = every_text(pattern.interval, "month")
  match pattern.days {
    :of_week(weekdays) => {
      names = list_text(weekdays.map(weekday => "{weekday.title}"))
      if pattern.interval == 1 { return "every {names}" }
      if pattern.interval == 2 and weekdays.size == 1 { return "every other {names}" }
      "on {names} {every_text(pattern.interval, "week")}"
    }
    :weekdays_of_month(ordinals, weekday) => {
      "on the {list_text(ordinals.map(ordinal => "{ordinal.name}"))} {weekday.title} of {months}"
    }
    :day_of_month(day) if day <= 28 => "on the {nth(day)} of {months}"
    :day_of_month(day) if pattern.interval == 1 => "on the {nth(day)} of {months} that has one"

    // "Every other month that has one" would leave the short months out of the count.
    :day_of_month(day) => "on the {nth(day)} of {months} (if it has one)"
    :last_of_month => "on the last day of {months}"
  }
}

fn every_text(interval: Int, unit: Str) -> Text {
  match interval {
    1 => "every {unit}"
    2 => "every other {unit}"
    else => "every {nth(interval)} {unit}"
  }
}

fn nth(number: Int) -> Text {
  suffix = match number % 10 {
    _ if number / 10 == 1 => "th"
    1 => "st"
    2 => "nd"
    3 => "rd"
    else => "th"
  }

  "{number}{suffix}"
}

fn hours_text(hours: Hours) -> Text {
  next_day = if hours.end < hours.start { " the next day" } else { "" }
  "from {minute_text(hours.start)} to {minute_text(hours.end)}{next_day}"
}

fn date_text(date: Date) -> Text { "{date.day} {time.month_names[date.month - 1]} {date.year}" }

fn day_text(date: Date) -> Text { "{Weekday.all[date.weekday() - 1].title} {date_text(date)}" }

fn list_text(items: [Text]) -> Text {
  if items.size <= 2 { return items.join(" and ") }
  "{items[..items.size - 1].join(", ")} and {items[items.size - 1]}"
}
