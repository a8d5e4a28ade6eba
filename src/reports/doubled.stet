// Reports each move that gives its meeting the same date and start as another of its series.
part of reports

// Whether these are two meetings of the series, with the same date and the same start as written.
spec fn coincide(series: Series, ours: Date, theirs: Date) -> Bool {
  ours != theirs
    and meeting_date(series, ours) is not none
    and meeting_date(series, ours) == meeting_date(series, theirs)
    and series.hours_of(ours).start == series.hours_of(theirs).start
}

spec fn blames_move(mistakes: [Mistake], series: Series, planned: Date) -> Bool {
  series.exceptions.get(planned) is some(exception)
    and exception.action is :move(_)
    and any mistake in mistakes { mistake.line == exception.line }
}

// Whether `mistakes` blames a move for any two meetings that coincide, however they came to, and
// blames every move whose meeting is one of them.
pub spec fn tells_of_doubles(mistakes: [Mistake], series: Series) -> Bool {
  every ours: Date, theirs: Date {
    if coincide(series, ours, theirs) {
      blames_move(mistakes, series, if series.move_of(ours) is none { theirs } else { ours })
    }
  }
}

spec fn blames_a_double(series: Series, line: Int) -> Bool {
  any planned, exception in series.exceptions {
    exception.line == line
      and exception.action is :move(_)
      and any other: Date { coincide(series, planned, other) }
  }
}

fn doubled_moves(series: Series) -> List<Mistake> {
  claim tells_of_doubles(result, series)
  claim every mistake in result { blames_a_double(series, mistake.line) }

  by_start = exceptions_by_start(series)
  var doubled = List<Mistake>()
  for planned, exception in series.exceptions {
    invariant every mistake in doubled { blames_a_double(series, mistake.line) }
    invariant every done: Date, other: Date {
      if series.move_of(done) is not none
          and not _rest.has(done)
          and coincide(series, done, other) {
        blames_move(doubled, series, done)
      }
    }

    (date, start) = start_of(series, planned) else continue
    if exception.action is :move(_) and is_doubled(series, by_start, planned) {
      message = "{series.name} is listed more than once at {minute_text(start)} on {date}"
      doubled.push(Mistake { line: exception.line, message })
    }
  }

  doubled
}

// The planned dates of the meetings that have an exception, under the date and the start that they
// end up with. A move can come from anywhere, so without this each would have to be compared with
// all of the others.
type ByStart = Map<(Date, Minute), List<Date>>

spec fn groups_exceptions(by_start: ByStart, series: Series) -> Bool {
  every start: (Date, Minute), planned: Date {
    (by_start.get(start) is some(group) and group.has(planned))
      == (series.exceptions.has(planned) and start_of(series, planned) == start)
  }
}

fn exceptions_by_start(series: Series) -> ByStart {
  claim groups_exceptions(result, series)

  var by_start = ByStart()
  for planned, _ in series.exceptions {
    invariant every start: (Date, Minute), done: Date {
      (by_start.get(start) is some(group) and group.has(done))
        == (series.exceptions.has(done) and not _rest.has(done) and start_of(series, done) == start)
    }

    if start_of(series, planned) is some(start) { by_start.get_or_insert(start, []).push(planned) }
  }

  by_start
}

// Any other meeting on its date was either planned for that date, or moved there by an exception.
fn is_doubled(series: Series, by_start: ByStart, planned: Date) -> Bool {
  proved require groups_exceptions(by_start, series)
  claim result == any other: Date { coincide(series, planned, other) }

  start = start_of(series, planned) else return false
  (date, _) = start
  if date != planned and start_of(series, date) == start { return true }

  group = by_start.get(start) else return false
  group.any(other => other != planned)
}

// The date and the start, as written, of the meeting that's known as `planned`, if it's listed.
fn start_of(series: Series, planned: Date) -> (Date, Minute)? {
  (try series.listed_date(planned), series.hours_of(planned).start)
}
