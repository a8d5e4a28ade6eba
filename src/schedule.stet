// A plan's meetings and entries within a range of dates, and each reader's share of them.
part proofs/schedule

import time { Date }
import ./clock_table { ClockTable, Instant }
import ./dates { Span }
import ./english
import ./entry { Entry, are_distinct_entries }
import ./identifier { entry_identifier }
import ./identity { is_aligned }
import ./occurrence { About, Occurrence }
import ./plan { Plan, Reader }
import ./series { Series, keeps_extras_apart, meeting_date }
import ./source { Mistake }

pub type Schedule {
  pub readonly window: Span,
  pub readonly occurrences: List<Occurrence>,
  pub readonly late_starts: List<Mistake>,  // A report for each start that the clocks skip.
  by_audience: Map<Text, List<Int>>,  // So that no reader has to go through all of the occurrences.
}
  // A calendar app would silently drop one of two events with the same identifier.
  claim has_distinct_ids(@occurrences)
  claim are_positions(@by_audience, @occurrences)

// Whether each audience has the positions of its occurrences, and no others.
spec fn are_positions(by_audience: Map<Text, List<Int>>, occurrences: [Occurrence]) -> Bool {
  every name: Text, at: Int {
    (by_audience.get(name) is some(positions) and positions.has(at))
      == (0 <= at < occurrences.size and occurrences[at].audiences.has(name))
  }
}

spec fn has_distinct_ids(occurrences: [Occurrence]) -> Bool {
  every i in 0..occurrences.size, j in 0..i { occurrences[i].id != occurrences[j].id }
}

// Whether `occurrences` has each meeting of the series whose date is in the window.
spec fn has_all_meetings(
  occurrences: [Occurrence],
  calendar: Str,
  series: Series,
  clock: ClockTable,
  window: Span,
) -> Bool {
  every planned: Date {
    if meeting_date(series, planned) is some(date) and window.first <= date <= window.last {
      any each in occurrences { each.is_meeting(calendar, series, planned, clock) }
    }
  }
}

spec fn is_meeting_of(
  occurrence: Occurrence,
  calendar: Str,
  series: Series,
  clock: ClockTable,
) -> Bool {
  any planned: Date { occurrence.is_meeting(calendar, series, planned, clock) }
}

spec fn share_a_day(a: Span, b: Span) -> Bool { max(a.first, b.first) <= min(a.last, b.last) }

spec fn is_in(occurrence: Occurrence, window: Span) -> Bool {
  match occurrence.when {
    :all_day(span) => share_a_day(span, window)
    :timed(slot) => window.first <= slot.date <= window.last
  }
}

// Whether `occurrences` has each of the entries that has a day in the window.
spec fn has_all_entries(
  occurrences: [Occurrence],
  calendar: Str,
  entries: [Entry],
  clock: ClockTable,
  window: Span,
) -> Bool {
  every entry in entries {
    if share_a_day(entry.span, window) {
      any each in occurrences { each.is_entry(calendar, entry, clock) }
    }
  }
}

spec fn is_entry_of(
  occurrence: Occurrence,
  calendar: Str,
  entries: [Entry],
  clock: ClockTable,
) -> Bool {
  any entry in entries { occurrence.is_entry(calendar, entry, clock) }
}

// Whether `occurrences` has all of the plan's meetings and entries in the window, and nothing else.
pub spec fn are_occurrences_of(
  occurrences: [Occurrence],
  plan: Plan,
  clock: ClockTable,
  window: Span,
) -> Bool {
  (every series in plan.series {
    has_all_meetings(occurrences, plan.name, series, clock, window)
  })
    and has_all_entries(occurrences, plan.name, plan.entries, clock, window)
    and every each in occurrences {
      is_in(each, window)
        and ((any series in plan.series { is_meeting_of(each, plan.name, series, clock) })
          or is_entry_of(each, plan.name, plan.entries, clock))
    }
}

// Whether a meeting in the window starts on the clock table's last day, and ends on the next.
spec fn series_overruns(series: Series, clock: ClockTable, window: Span) -> Bool {
  window.has(clock.covers.last) and any planned: Date {
    meeting_date(series, planned) == clock.covers.last
      and series.hours_of(planned).end < series.hours_of(planned).start
  }
}

spec fn entry_overruns(entry: Entry, clock: ClockTable, window: Span) -> Bool {
  window.has(clock.covers.last)
    and entry.span.first == clock.covers.last
    and entry.hours is some(hours)
    and hours.end < hours.start
}

spec fn starts_late(occurrence: Occurrence) -> Bool {
  occurrence.when is :timed(slot) and slot.times.is_delayed and occurrence.status is not :cancelled
}

// Lists the all-day entries in the plan's order, and then the rest in order of their start. The
// clock table has to cover the window.
pub fn Schedule.expand(plan: Plan, clock: ClockTable, window: Span) -> Schedule {
  require clock.covers.has(window.first) and clock.covers.has(window.last)
  proved require plan.is_well_formed()

  // Each is there just once, since a Schedule's identifiers are distinct.
  claim if succeeds {
    result.window == window and are_occurrences_of(result.occurrences, plan, clock, window)
  }

  claim if succeeds {
    result.late_starts.size == result.occurrences.count(each => starts_late(each))
  }

  claim fails
    == ((any series in plan.series { series_overruns(series, clock, window) })
      or any entry in plan.entries { entry_overruns(entry, clock, window) })

  var occurrences = List<Occurrence>(), late_starts = List<Mistake>()
  for at, series in plan.series {
    invariant every done in plan.series[..at] {
      has_all_meetings(occurrences, plan.name, done, clock, window)
        and not series_overruns(done, clock, window)
    }

    invariant every meeting in occurrences {
      is_in(meeting, window)
        and any done in plan.series[..at] { is_meeting_of(meeting, plan.name, done, clock) }
    }

    meetings = expand_series(plan.name, series, clock, window, edit late_starts)
    prove every done in plan.series[..at], ours in occurrences, theirs in meetings {
      if is_meeting_of(ours, plan.name, done, clock) { ours.id != theirs.id }
    } by {
      series_differ(plan.name, clock, done, ours, series, theirs)
    }

    occurrences += meetings
  }

  entries = expand_entries(plan.name, plan.entries, clock, window, edit late_starts)
  prove every series in plan.series, meeting in occurrences, entry in plan.entries, occurrence in entries {
    if is_meeting_of(meeting, plan.name, series, clock)
        and occurrence.is_entry(plan.name, entry, clock) {
      meeting.id != occurrence.id
    }
  } by {
    is_not_a_meeting(plan.name, clock, entry, occurrence, series, meeting)
  }

  occurrences += entries
  occurrences.sort_by(rank)
  by_audience = positions_by_audience(occurrences)
  Schedule { window, occurrences, late_starts, by_audience }
}

fn positions_by_audience(occurrences: [Occurrence]) -> Map<Text, List<Int>> {
  claim are_positions(result, occurrences)

  var found = Map<Text, List<Int>>()
  for at, occurrence in occurrences {
    for done, name in occurrence.audiences {
      invariant every other: Text, position: Int {
        (found.get(other) is some(positions) and positions.has(position))
          == (0 <= position < at and occurrences[position].audiences.has(other)
            or position == at and occurrence.audiences[..done].has(other))
      }

      found.get_or_insert(name, []).push(at)
    }
  }

  found
}

// All-day entries tie, so that a sort leaves them in the plan's order.
fn rank(occurrence: Occurrence) -> (Bool, Instant, Str) {
  match occurrence.when {
    :all_day(_) => (false, 0, "")
    :timed(slot) => (true, slot.times.start, occurrence.id[..])
  }
}

fn expand_entries(
  calendar: Str,
  entries: [Entry],
  clock: ClockTable,
  window: Span,
  edit late_starts: List<Mistake>,
) -> List<Occurrence> {
  proved require are_distinct_entries(entries)
  claim if succeeds {
    has_all_entries(result, calendar, entries, clock, window) and has_distinct_ids(result)
  }

  claim if succeeds {
    every each in result {
      is_in(each, window) and is_entry_of(each, calendar, entries, clock)
    }
  }

  claim if succeeds {
    late_starts.size == old late_starts.size + result.count(each => starts_late(each))
  }

  claim fails == any entry in entries { entry_overruns(entry, clock, window) }

  var found = List<Occurrence>()
  for at, entry in entries {
    invariant has_distinct_ids(found)
    invariant every each in found {
      is_in(each, window) and is_entry_of(each, calendar, entries[..at], clock)
    }

    if entry.span.overlap(window) is none { continue }

    about: About = if entry.kind is :event {
      :event(english.event_sentence(entry))
    } else {
      :period
    }

    occurrence = Occurrence.of_entry(calendar, entry, about, clock)
    refuse_overrun(entry.name, entry.line, occurrence, clock)
    if late_start(entry.name, entry.line, occurrence) is some(report) { late_starts.push(report) }

    // No earlier entry has its identifier.
    prove every earlier in entries[..at] {
      entry_identifier(calendar, earlier.name, earlier.kind) != occurrence.id
    } by {
      // None has both its kind and its name.
      identifier.entries_differ(calendar, earlier, entry)
    }

    found.push(occurrence)
  }

  found
}

fn expand_series(
  calendar: Str,
  series: Series,
  clock: ClockTable,
  window: Span,
  edit late_starts: List<Mistake>,
) -> List<Occurrence> {
  proved require is_aligned(series.pattern) and not series.name.has('_')
  proved require keeps_extras_apart(series)
  claim if succeeds {
    has_all_meetings(result, calendar, series, clock, window) and has_distinct_ids(result)
  }

  claim if succeeds {
    every meeting in result {
      is_in(meeting, window) and is_meeting_of(meeting, calendar, series, clock)
    }
  }

  claim if succeeds {
    late_starts.size == old late_starts.size + result.count(meeting => starts_late(meeting))
  }

  claim fails == series_overruns(series, clock, window)

  about = Frozen.of(About.series(series.name, english.sentence(series)))
  listings = series.listings(window)
  var meetings = List<Occurrence>()
  spec var planned_dates = List<Date>()  // Naming each meeting's date spares the prover a search.
  for planned, date in listings {
    invariant every done, its_date in listings {
      if not _rest.has(done) {
        (any meeting in meetings { meeting.is_meeting(calendar, series, done, clock) })
          and not (its_date == clock.covers.last
            and series.hours_of(done).end < series.hours_of(done).start)
      }
    }

    invariant planned_dates.size == meetings.size and every at, meeting in meetings {
      is_in(meeting, window)
        and not _rest.has(planned_dates[at])
        and meeting.is_meeting(calendar, series, planned_dates[at], clock)
    }

    meeting = Occurrence.of_meeting(calendar, series, about, planned, date, clock)
    refuse_overrun(series.name, series.line, meeting, clock)
    if late_start(series.name, series.line, meeting) is some(report) { late_starts.push(report) }

    prove every earlier in meetings, done: Date {
      if done != planned and earlier.is_meeting(calendar, series, done, clock) {
        earlier.id != meeting.id
      }
    } by {
      identifier.meetings_differ(calendar, series, done, series, planned)
    }

    meetings.push(meeting)
    spec planned_dates += [planned]
  }

  meetings
}

// Refuses hours that outlast the clock table. `name` and `line` are those of the heading to blame.
fn refuse_overrun(name: Str, line: Int, occurrence: Occurrence, clock: ClockTable) {
  :timed(slot) = occurrence.when else return
  if slot.date == clock.covers.last and slot.hours.end < slot.hours.start {
    message = "{name}: the meeting on {slot.date} ends after the clock table does"
    fail Mistake { line, message }
  }
}

// The report of a start that the clocks skip, which blames the heading too.
fn late_start(name: Str, line: Int, occurrence: Occurrence) -> Mistake? {
  :timed(slot) = occurrence.when else return none
  if not slot.times.is_delayed or occurrence.status is :cancelled { return none }

  skipped = dates.minute_text(slot.hours.start)
  Mistake { line, message: "{name}: the clocks skip {skipped} on {slot.date}, so it starts late" }
}

pub fn Schedule.for_reader(self, reader: Reader) -> List<Occurrence> {
  // However many of the reader's audiences an occurrence is for, it's there once.
  claim has_distinct_ids(result)
  claim every occurrence: Occurrence {
    result.has(occurrence)
      == (@occurrences.has(occurrence)
        and any name in reader.audiences { occurrence.audiences.has(name) })
  }

  var positions = List<Int>()
  for done, name in reader.audiences {
    invariant every at: Int {
      positions.has(at)
        == (0 <= at < @occurrences.size
          and any each in reader.audiences[..done] { @occurrences[at].audiences.has(each) })
    }

    if @by_audience.get(name) is some(theirs) { positions.extend(theirs) }
  }

  positions.sort()
  positions.dedup()
  prove every at, occurrence in @occurrences {
    positions.has(at) == any name in reader.audiences { occurrence.audiences.has(name) }
  }

  positions.map(at => @occurrences[at])
}
