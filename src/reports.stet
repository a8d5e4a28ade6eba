// Finds the lines of a plan that may not do what their author meant: those that match no meeting,
// those that list a meeting twice, and those that put an event in a break.
import time { Date }
import ./dates { Minute, Span, minute_text }
import ./entry { Entry }
import ./plan { Break, Plan }
import ./series { Exception, Series, is_due, meeting_date }
import ./source { Mistake }
import ./timeline { Timeline }

// Whether `mistakes` blames each line that cancels or moves a meeting which doesn't exist, and
// each that adds one which isn't held.
pub spec fn tells_of_unmatched(mistakes: [Mistake], series: Series) -> Bool {
  (every planned, exception in series.exceptions {
    if meeting_date(series, planned) is none {
      any mistake in mistakes { mistake.line == exception.line }
    }
  })
    and every planned, extra in series.extras {
      if meeting_date(series, planned) is none {
        any mistake in mistakes { mistake.line == extra.line }
      }
    }
}

// Whether these are two meetings of the series, with the same date and the same start as written.
spec fn coincide(series: Series, ours: Date, theirs: Date) -> Bool {
  ours != theirs
    and meeting_date(series, ours) is not none
    and meeting_date(series, ours) == meeting_date(series, theirs)
    and series.hours_of(ours).start == series.hours_of(theirs).start
}

spec fn blames_move(mistakes: [Mistake], series: Series, planned: Date) -> Bool {
  series.exceptions.get(planned) is some(exception)
    and exception.action is :move(_)
    and any mistake in mistakes { mistake.line == exception.line }
}

// Whether `mistakes` blames a move for any two meetings that coincide, however they came to, and
// blames every move whose meeting is one of them.
pub spec fn tells_of_doubles(mistakes: [Mistake], series: Series) -> Bool {
  every ours: Date, theirs: Date {
    if coincide(series, ours, theirs) {
      blames_move(mistakes, series, if series.move_of(ours) is none { theirs } else { ours })
    }
  }
}

// A report may blame a heading or a change, but an exception or an extra only if it has no meeting,
// or if it moves one to another's date and start.
spec fn may_blame(series: Series, line: Int) -> Bool {
  line == series.line
    or changes_on(series.pattern, line)
    or changes_on(series.hours, line)
    or changes_on(series.title, line)
    or changes_on(series.place, line)
    or changes_on(series.audiences, line)
    or (any planned, exception in series.exceptions {
      exception.line == line and meeting_date(series, planned) is none
    })
    or blames_a_double(series, line)
    or any planned, extra in series.extras {
      extra.line == line and meeting_date(series, planned) is none
    }
}

spec fn blames_a_double(series: Series, line: Int) -> Bool {
  any planned, exception in series.exceptions {
    exception.line == line
      and exception.action is :move(_)
      and any other: Date { coincide(series, planned, other) }
  }
}

spec fn changes_on<T>(timeline: Timeline<T>, line: Int) -> Bool {
  any change in timeline.changes { change.line == line }
}

// Whether any regular meeting has its planned date in the span.
spec fn meets_in(series: Series, first: Date, last: Date) -> Bool {
  any planned: Date {
    first <= planned <= last
      and is_due(series, planned)
      and meeting_date(series, planned) is not none
  }
}

// Whether the event is going ahead on a day of a break that applies to it.
spec fn falls_in(event: Entry, holiday: Break) -> Bool {
  event.kind is :event
    and not event.is_cancelled
    and (if holiday.only is some(names) {
      names.has(event.name)
    } else {
      not holiday.except.has(event.name)
    })
    and any date: Date { event.span.has(date) and holiday.period.span.has(date) }
}

// Whether `mistakes` blames the dates of each event that falls in a break.
pub spec fn tells_of_clashes(mistakes: [Mistake], plan: Plan) -> Bool {
  every event in plan.entries, holiday in plan.breaks {
    if falls_in(event, holiday) {
      any mistake in mistakes { mistake.line == event.dates_line }
    }
  }
}

pub fn of_plan(plan: Plan) -> List<Mistake> {
  claim every series in plan.series { tells_of_unmatched(result, series) }
  claim every series in plan.series { tells_of_doubles(result, series) }
  claim tells_of_clashes(result, plan)
  claim every mistake in result {
    (any series in plan.series { may_blame(series, mistake.line) })
      or any event in plan.entries, holiday in plan.breaks {
        falls_in(event, holiday) and mistake.line == event.dates_line
      }
  }

  var found = List<Mistake>()
  for series in plan.series { found += of_series(series) }
  for event in plan.entries { found += of_event(event, plan.breaks) }

  found
}

fn of_event(event: Entry, breaks: [Break]) -> List<Mistake> {
  claim result.size == breaks.count(holiday => falls_in(event, holiday))
  claim every mistake in result { mistake.line == event.dates_line }

  var found = List<Mistake>()
  for holiday in breaks {
    if clashes(event, holiday) {
      message = "{event.name} falls in {holiday.period.title}"
      found.push(Mistake { line: event.dates_line, message })
    }
  }

  found
}

fn clashes(event: Entry, holiday: Break) -> Bool {
  claim result == falls_in(event, holiday)

  event.kind is :event
    and not event.is_cancelled
    and event.span.overlap(holiday.period.span) is not none
    and holiday.applies_to(event.name)
}

// This looks at the series' whole life, and not only at the dates that are being published.
pub fn of_series(series: Series) -> List<Mistake> {
  claim tells_of_unmatched(result, series)
  claim tells_of_doubles(result, series)
  claim every mistake in result { may_blame(series, mistake.line) }

  extras = series.listed_extras()
  var found = unmatched_exceptions(series) + stopped_extras(series)
  found += doubled_moves(series)
  found += idle_changes(series, series.pattern, [])  // No pattern applies to an extra meeting.
  found += idle_changes(series, series.hours, extras)
  found += idle_changes(series, series.title, extras)
  found += idle_changes(series, series.place, extras)
  found += idle_changes(series, series.audiences, extras)

  life = Span { first: series.pattern.first.starts, last: dates.last_date }
  if extras.is_empty() and not has_regular_meeting(series, life) {
    found.push(Mistake { line: series.line, message: "{series.name} never meets" })
  }

  found
}

fn unmatched_exceptions(series: Series) -> List<Mistake> {
  // An exception is reported if its meeting isn't listed, and no other line is.
  claim every planned, exception in series.exceptions {
    if series.listed_date(planned) is none {
      any found in result { found.line == exception.line }
    }
  }

  claim every found in result {
    any planned, exception in series.exceptions {
      found.line == exception.line and series.listed_date(planned) is none
    }
  }

  var unmatched = List<Mistake>()
  for planned, exception in series.exceptions {
    if series.listed_date(planned) is none {
      unmatched.push(Mistake { line: exception.line, message: explain(series, planned, exception) })
    }
  }

  unmatched
}

fn stopped_extras(series: Series) -> List<Mistake> {
  series.extras.filter_map((planned, extra) => {
    if series.listed_date(planned) is not none { return none }

    message = "{series.name} has no extra meeting on {planned}: {why_stopped(series, planned)}"
    Mistake { line: extra.line, message }
  })
}

fn doubled_moves(series: Series) -> List<Mistake> {
  claim tells_of_doubles(result, series)
  claim every mistake in result { blames_a_double(series, mistake.line) }

  by_start = exceptions_by_start(series)
  var doubled = List<Mistake>()
  for planned, exception in series.exceptions {
    invariant every mistake in doubled { blames_a_double(series, mistake.line) }
    invariant every done: Date, other: Date {
      if series.move_of(done) is not none
          and not _rest.has(done)
          and coincide(series, done, other) {
        blames_move(doubled, series, done)
      }
    }

    (date, start) = start_of(series, planned) else continue
    if exception.action is :move(_) and is_doubled(series, by_start, planned) {
      message = "{series.name} is listed more than once at {minute_text(start)} on {date}"
      doubled.push(Mistake { line: exception.line, message })
    }
  }

  doubled
}

spec fn groups_exceptions(by_start: Map<(Date, Minute), List<Date>>, series: Series) -> Bool {
  every start: (Date, Minute), planned: Date {
    (by_start.get(start) is some(group) and group.has(planned))
      == (series.exceptions.has(planned) and start_of(series, planned) == start)
  }
}

fn exceptions_by_start(series: Series) -> Map<(Date, Minute), List<Date>> {
  claim groups_exceptions(result, series)

  var by_start = Map<(Date, Minute), List<Date>>()
  for planned, _ in series.exceptions {
    invariant every start: (Date, Minute), done: Date {
      (by_start.get(start) is some(group) and group.has(done))
        == (series.exceptions.has(done) and not _rest.has(done) and start_of(series, done) == start)
    }

    if start_of(series, planned) is some(start) { by_start.get_or_insert(start, []).push(planned) }
  }

  by_start
}

// Any other meeting on its date either has an exception or was planned for that date.
fn is_doubled(series: Series, by_start: Map<(Date, Minute), List<Date>>, planned: Date) -> Bool {
  proved require groups_exceptions(by_start, series)
  claim result == any other: Date { coincide(series, planned, other) }

  start = start_of(series, planned) else return false
  (date, _) = start
  date != planned and start_of(series, date) == start
    or by_start.get(start) is some(group) and group.any(other => other != planned)
}

// The date and the start, as written, of the meeting that's known as `planned`, if it's listed.
fn start_of(series: Series, planned: Date) -> (Date, Minute)? {
  (try series.listed_date(planned), series.hours_of(planned).start)
}

fn explain(series: Series, date: Date, exception: Exception) -> Text {
  verb = if exception.action is :cancel { "cancel" } else { "move" }
  "{series.name} has no meeting to {verb} on {date}: {why_none(series, date)}"
}

fn why_none(series: Series, date: Date) -> Text {
  // If a break has stopped a changed meeting, say so, whatever else was moved to its date.
  is_stopped = series.names_a_meeting(date) and series.move_of(date) is not none
  if not is_stopped {
    moved = series.exceptions.keys().first_where(planned => series.listed_date(planned) == date)
    if moved is some(planned) { return "the one that was moved there is known as {planned}" }
  }

  if series.extras.has(date) { return why_stopped(series, date) }
  if date < series.pattern.first.starts { return "that's before the series starts" }
  if date > (series.ends else date) { return "that's after the series ends" }
  if not series.pattern.on(date).gives(date) { return "the pattern doesn't give that date" }
  if not series.is_in_term(date) { return "that's out of term" }

  why_stopped(series, date)
}

fn why_stopped(series: Series, date: Date) -> Text {
  period = series.break_on(date) else panic("nothing else can keep a meeting from being listed")
  "that's during {period.title}"
}

// `extras` are the planned dates of the extra meetings that such a change can apply to.
fn idle_changes<T>(series: Series, timeline: Timeline<T>, extras: [Date]) -> List<Mistake> {
  claim every mistake in result { changes_on(timeline, mistake.line) }

  var idle = List<Mistake>()
  for at, spell in dates.spans_from(timeline.changes.map(change => change.from)) {
    if not has_regular_meeting(series, spell) and not extras.any(date => spell.has(date)) {
      message = "this change from {spell.first} applies to no meeting of {series.name}"
      idle.push(Mistake { line: timeline.changes[at].line, message })
    }
  }

  idle
}

// A meeting that was moved out of a break counts too.
fn has_regular_meeting(series: Series, span: Span) -> Bool {
  claim result == meets_in(series, span.first, span.last)

  series.first_meeting(span) is not none or series.exceptions.any((planned, _) => {
    span.has(planned)
      and series.is_regular_date(planned)
      and series.listed_date(planned) is not none
  })
}
