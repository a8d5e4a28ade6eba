// Reports each `from` line that applies to no meeting, and each series that never meets.
part of reports

spec fn changes_on<T>(timeline: Timeline<T>, line: Int) -> Bool {
  any change in timeline.changes { change.line == line }
}

// `extras` are the planned dates of the extra meetings that such a change can apply to.
fn idle_changes<T>(series: Series, timeline: Timeline<T>, extras: [Date]) -> List<Mistake> {
  claim every mistake in result { changes_on(timeline, mistake.line) }

  var idle = List<Mistake>()
  for at, spell in dates.spans_from(timeline.changes.map(change => change.from)) {
    if not has_regular_meeting(series, spell) and not extras.any(date => spell.has(date)) {
      message = "this change from {spell.first} applies to no meeting of {series.name}"
      idle.push(Mistake { line: timeline.changes[at].line, message })
    }
  }

  idle
}

// Whether any regular meeting has its planned date in the span.
spec fn meets_in(series: Series, first: Date, last: Date) -> Bool {
  any planned: Date {
    first <= planned <= last
      and is_due(series, planned)
      and meeting_date(series, planned) is not none
  }
}

// A meeting that was moved out of a break counts too.
fn has_regular_meeting(series: Series, span: Span) -> Bool {
  claim result == meets_in(series, span.first, span.last)

  series.first_meeting(span) is not none or series.exceptions.any((planned, _) => {
    span.has(planned)
      and series.is_regular_date(planned)
      and series.listed_date(planned) is not none
  })
}
