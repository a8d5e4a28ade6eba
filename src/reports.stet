// Finds the lines of a plan that may not do what their author meant. Each kind of report has a file
// in reports/, with the spec of when it's given.
part reports/clashes, reports/doubled, reports/idle, reports/missing

import time { Date }
import ./dates { Minute, Span, minute_text }
import ./entry { Entry }
import ./plan { Break, Plan }
import ./series { Exception, Series, is_due, meeting_date }
import ./source { Mistake }
import ./timeline { Timeline }

// A report may blame a heading or a change, but an exception or an extra only if it has no meeting,
// or if it moves one to another's date and start.
spec fn may_blame(series: Series, line: Int) -> Bool {
  blames_a_heading_or_change(series, line)
    or blames_a_missing_meeting(series, line)
    or blames_a_double(series, line)
}

pub fn of_plan(plan: Plan) -> List<Mistake> {
  claim every series in plan.series { tells_of_missing(result, series) }
  claim every series in plan.series { tells_of_doubles(result, series) }
  claim tells_of_clashes(result, plan)
  claim every mistake in result {
    (any series in plan.series { may_blame(series, mistake.line) })
      or any event in plan.entries, holiday in plan.breaks {
        falls_in(event, holiday) and mistake.line == event.dates_line
      }
  }

  var found = List<Mistake>()
  for series in plan.series { found += of_series(series) }
  for event in plan.entries { found += clashes_of(event, plan.breaks) }

  found
}

// This looks at the series' whole life, and not only at the dates that are being published.
pub fn of_series(series: Series) -> List<Mistake> {
  claim tells_of_missing(result, series)
  claim tells_of_doubles(result, series)
  claim every mistake in result { may_blame(series, mistake.line) }

  unmatched_exceptions(series) + stopped_extras(series) + doubled_moves(series) + idle_lines(series)
}
