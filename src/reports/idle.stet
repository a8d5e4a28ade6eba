// Reports each `from` line that applies to no meeting, and each series that never meets.
part of reports

// Whether this is the line of the series' heading or of one of its changes.
spec fn blames_a_heading_or_change(series: Series, line: Int) -> Bool {
  line == series.line
    or changes_on(series.pattern, line)
    or changes_on(series.hours, line)
    or changes_on(series.title, line)
    or changes_on(series.place, line)
    or changes_on(series.audiences, line)
}

spec fn changes_on<T>(timeline: Timeline<T>, line: Int) -> Bool {
  any change in timeline.changes { change.line == line }
}

fn idle_lines(series: Series) -> List<Mistake> {
  claim every mistake in result { blames_a_heading_or_change(series, mistake.line) }

  extras = series.listed_extras()
  var found = idle_changes(series, series.pattern, [])  // No pattern applies to an extra meeting.
  found += idle_changes(series, series.hours, extras)
  found += idle_changes(series, series.title, extras)
  found += idle_changes(series, series.place, extras)
  found += idle_changes(series, series.audiences, extras)

  life = Span { first: series.pattern.first.starts, last: dates.last_date }
  if extras.is_empty() and not has_regular_meeting(series, life) {
    found.push(Mistake { line: series.line, message: "{series.name} never meets" })
  }

  found
}

// `extras` are the planned dates of the extra meetings that such a change can apply to.
fn idle_changes<T>(series: Series, timeline: Timeline<T>, extras: [Date]) -> List<Mistake> {
  claim every mistake in result { changes_on(timeline, mistake.line) }

  var idle = List<Mistake>()
  for at, spell in dates.spans_from(timeline.changes.map(change => change.from)) {
    if not has_regular_meeting(series, spell) and not extras.any(date => spell.has(date)) {
      message = "this change from {spell.first} applies to no meeting of {series.name}"
      idle.push(Mistake { line: timeline.changes[at].line, message })
    }
  }

  idle
}

// Whether any regular meeting has its planned date in the span.
spec fn meets_in(series: Series, first: Date, last: Date) -> Bool {
  any planned: Date {
    first <= planned <= last
      and is_due(series, planned)
      and meeting_date(series, planned) is not none
  }
}

// A meeting that was moved out of a break counts too.
fn has_regular_meeting(series: Series, span: Span) -> Bool {
  claim result == meets_in(series, span.first, span.last)

  series.first_meeting(span) is not none or series.exceptions.any((planned, _) => {
    span.has(planned)
      and series.is_regular_date(planned)
      and series.listed_date(planned) is not none
  })
}
