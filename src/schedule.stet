// Every meeting of a plan within a range of dates, and each reader's share of them.
import ./clock_table { ClockTable }
import ./dates { Span }
import ./english
import ./occurrence { About, Occurrence }
import ./plan { Plan, Reader }
import ./series { Series }
import ./source { Mistake }

pub type Schedule {
  pub readonly window: Span,
  pub readonly occurrences: List<Occurrence>,
  pub readonly warnings: List<Mistake>,
}
  claim has_distinct_ids(@occurrences)

spec fn has_distinct_ids(occurrences: [Occurrence]) -> Bool {
  every i in 0..occurrences.size, j in 0..i { occurrences[i].id != occurrences[j].id }
}

// Lists the meetings in order of their start. The clock table has to cover the window.
pub fn Schedule.expand(plan: Plan, clock: ClockTable, window: Span) -> Schedule {
  require clock.covers.has(window.first) and clock.covers.has(window.last)

  var occurrences = List<Occurrence>(), warnings = List<Mistake>()
  for series in plan.series {
    about = Frozen.of(About { name: series.name, sentence: english.sentence(series) })
    for planned, date in series.listings(window) {
      hours = occurrence.hours_of(series, planned)
      if date == clock.covers.last and hours.end < hours.start {
        fail blame(series, "the meeting on {date} ends after the clock table does")
      }

      meeting = Occurrence(plan.name, series, about, planned, date, clock)
      if meeting.times.is_delayed and meeting.status is not :cancelled {
        skipped = dates.minute_text(hours.start)
        warnings.push(blame(series, "the clocks skip {skipped} on {date}, so it starts late"))
      }

      occurrences.push(meeting)
    }
  }

  occurrences.sort_by(meeting => (meeting.times.start, meeting.id[..]))
  check_ids(occurrences)
  Schedule { window, occurrences, warnings }
}

fn blame(series: Series, message: Str) -> Mistake {
  Mistake { line: series.line, message: "{series.name}: {message}" }
}

// A calendar app would silently drop one of two events with the same identifier.
fn check_ids(occurrences: [Occurrence]) {
  claim has_distinct_ids(occurrences)

  var seen = Set<Text>()
  for meeting in occurrences {
    if seen.has(meeting.id) { panic("no two meetings have the same identity") }
    seen.add(meeting.id)
  }
}

pub fn Schedule.for_reader(self, reader: Reader) -> List<Occurrence> {
  // However many of the reader's audiences a meeting is for, it's there once.
  claim has_distinct_ids(result)
  claim every meeting: Occurrence {
    result.has(meeting)
      == (@occurrences.has(meeting)
        and any name in reader.audiences { meeting.audiences.has(name) })
  }

  @occurrences.filter(meeting => meeting.audiences.any(name => reader.audiences.has(name)))
}
