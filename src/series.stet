// A series of meetings, and what its terms, breaks and exceptions do to the dates of its pattern.
//
// A meeting is always known by its planned date, which is the one that the pattern gives it, or
// for an extra meeting, the one on its `also` line.
import time { Date }
import ./dates { Minute, Span }
import ./pattern { Pattern }
import ./timeline { Timeline }

// An end that's earlier than the start is on the next day.
pub data Hours { start: Minute, end: Minute } where start != end

// A term or a break.
pub data Period { title: Text, span: Span, dates_line: Int }

pub data Move { to: Date, hours: Hours? = none, place: Text? = none }
pub type Action = cancel | move(Move)
pub data Exception { line: Int, action: Action }

// A meeting on a date that the plan's author chose, and that has no regular one.
pub data Extra { line: Int, hours: Hours? = none, place: Text? = none }

pub data Series {
  name: Text,
  line: Int,
  pattern: Timeline<Pattern>,
  hours: Timeline<Hours>,
  title: Timeline<Text>,
  place: Timeline<Text>,  // Empty if it has none.
  audiences: Timeline<List<Text>>,
  ends: Date? = none,
  terms: List<Period> = [],  // If there are any, it meets only during these.
  breaks: List<Period> = [],
  exceptions: Map<Date, Exception> = Map(),  // By planned date.
  extras: Map<Date, Extra> = Map(),          // By planned date.
}

// Whether the pattern, the terms and the end all allow a regular meeting on this date.
pub spec fn is_due(series: Series, date: Date) -> Bool {
  pattern.falls_on(series.pattern.on(date), date)
    and (series.terms.is_empty() or is_during(series.terms, date))
    and (if series.ends is some(last) { date <= last })
}

// Whether no date names both an extra meeting and a regular one.
pub spec fn keeps_extras_apart(series: Series) -> Bool {
  every planned, _ in series.extras { not is_due(series, planned) }
}

pub spec fn is_during(periods: [Period], date: Date) -> Bool {
  any period in periods { period.span.first <= date <= period.span.last }
}

// The date on which the plan's author would look for the meeting that's known as `planned`, or
// none if there's no such meeting. The claims about schedules and reports all start from this.
pub spec fn meeting_date(series: Series, planned: Date) -> Date? {
  opaque

  if not is_due(series, planned) and not series.extras.has(planned) { return none }
  if series.exceptions.get(planned)?.action is some(:move(move)) {
    if move.to != planned or (move.hours is none and move.place is none) { return move.to }
  }

  if is_during(series.breaks, planned) { none } else { planned }
}

// Whatever the pattern, the terms and the end are, only a break can stop an extra meeting.
pub proof fn holds_an_extra(series: Series, planned: Date) {
  require series.extras.has(planned)
  claim meeting_date(series, planned) is not none or is_during(series.breaks, planned)
}

pub fn Series.is_in_term(self, date: Date) -> Bool {
  @terms.is_empty() or @terms.any(term => term.span.has(date))
}

pub fn Series.break_on(self, date: Date) -> read Period? {
  @breaks.first_where(period => period.span.has(date))
}

// Whether this is a regular meeting's planned date, before breaks and exceptions have their say.
pub fn Series.is_regular_date(self, date: Date) -> Bool {
  claim result == is_due(self, date)

  date <= (@ends else date) and @pattern.on(date).gives(date) and @is_in_term(date)
}

// Whether a meeting is known by this date, regular or extra, even if a break stops it.
pub fn Series.names_a_meeting(self, date: Date) -> Bool {
  @is_regular_date(date) or @extras.has(date)
}

pub fn Series.move_of(self, planned: Date) -> read Move? {
  :move(move) = (try @exceptions.get(planned)).action else return none
  move
}

pub fn Series.is_cancelled(self, planned: Date) -> Bool {
  @exceptions.get(planned)?.action is some(:cancel)
}

// A meeting's hours are those that its move names, or else its `also` line, or else the usual ones.
pub fn Series.hours_of(self, planned: Date) -> Hours {
  @move_of(planned)?.hours else @extras.get(planned)?.hours else @hours.on(planned)
}

// Its place is found in the same way.
pub fn Series.place_of(self, planned: Date) -> Text {
  @move_of(planned)?.place else @extras.get(planned)?.place else @place.on(planned)
}

// The date under which the meeting that's planned for `planned` is listed, if it's listed at all.
pub fn Series.listed_date(self, planned: Date) -> Date? {
  claim result == meeting_date(self, planned)

  if not @names_a_meeting(planned) { return none }
  if @move_of(planned) is some(move) and move.outranks_breaks(planned) { return move.to }
  if @break_on(planned) is none { planned } else { none }
}

// The planned dates of the extra meetings that no break stops, even if they're cancelled.
pub fn Series.listed_extras(self) -> List<Date> {
  claim every planned: Date {
    result.has(planned) == (@extras.has(planned) and meeting_date(self, planned) is not none)
  }

  @extras.keys().filter(planned => @listed_date(planned) is not none)
}

// New hours or a new room say nothing about a break, which may have been added later. But a move to
// the same date that names neither can only mean "hold it anyway".
fn Move.outranks_breaks(self, planned: Date) -> Bool {
  @to != planned or (@hours is none and @place is none)
}

// Maps the planned date of each meeting that's listed in the window to the date it's listed under.
pub fn Series.listings(self, window: Span) -> Map<Date, Date> {
  // It has every meeting whose date is in the window, and nothing else.
  claim every planned: Date {
    if meeting_date(self, planned) is some(date) and window.first <= date <= window.last {
      result.get(planned) == date
    } else {
      not result.has(planned)
    }
  }

  // A moved meeting is listed at its new date alone, however far it came. Only a break can stop it,
  // and only if the move keeps its date and names hours or a place.
  claim every planned: Date {
    if @names_a_meeting(planned) and @exceptions.get(planned)?.action is some(:move(move)) {
      is_stopped = move.to == planned
        and (move.hours is not none or move.place is not none)
        and is_during(@breaks, planned)
      result.get(planned)
        == if window.has(move.to) and not is_stopped { some(move.to) } else { none }
    }
  }

  // No other meeting in the window is lost, unless it's in a break.
  claim every planned: Date {
    if @names_a_meeting(planned) and window.has(planned) and @move_of(planned) is none {
      result.get(planned) == planned or @breaks.any(period => period.span.has(planned))
    }
  }

  // Nobody is sent to a meeting in a break, out of term or after the end, unless it was moved
  // there. An extra meeting gives way to breaks alone.
  claim every planned, date in result {
    is_in_season = (@terms.is_empty()
        or any term in @terms { term.span.first <= date <= term.span.last })
      and (if @ends is some(last) { date <= last })
    (@pattern.on(planned).gives(planned) or @extras.has(planned))
      and (@move_of(planned) is some(move) and move.to == date
        or date == planned
          and (every period in @breaks { date < period.span.first or period.span.last < date })
          and (is_in_season or @extras.has(planned)))
  }

  // Nobody comes to a locked building: a meeting in a break was moved there from another date, or
  // has a move that can only mean "hold it anyway".
  claim every planned, date in result {
    if is_during(@breaks, date) {
      date != planned or @exceptions.get(planned)?.action == some(:move(Move { to: planned }))
    }
  }

  var found = Map<Date, Date>()

  // A meeting can be moved into the window from any distance.
  candidates = window.dates() + @exceptions.keys()
  for at, planned in candidates {
    invariant every key, date in found { @listed_date(key) == date and window.has(date) }
    invariant every done in candidates[..at] {
      if @listed_date(done) is some(date) and window.has(date) { found.has(done) }
    }

    if @listed_date(planned) is some(date) and window.has(date) { found[planned] = date }
  }

  found
}

// The first regular date in `span` that isn't in a break.
pub fn Series.first_meeting(self, span: Span) -> Date? {
  claim if result is some(first) {
    span.has(first) and is_due(self, first) and not is_during(@breaks, first)
  }

  claim every other: Date {
    if span.has(other) and is_due(self, other) and not is_during(@breaks, other) {
      result is some(first) and first <= other
    }
  }

  var from = span.first
  loop {
    invariant span.first <= from
    invariant every other: Date {
      if span.first <= other < from { not is_due(self, other) or is_during(@breaks, other) }
    }

    date = try @first_regular_date(Span { first: from, last: span.last })
    period = @break_on(date) else return date

    // A break may last until further notice, so this steps over it whole.
    from = try period.span.last.plus_days(1)
  }
}

// The first regular date in `span`, even if it's in a break.
pub fn Series.first_regular_date(self, span: Span) -> Date? {
  claim if result is some(first) { span.has(first) and is_due(self, first) }
  claim every other: Date {
    if span.has(other) and is_due(self, other) { result is some(first) and first <= other }
  }

  last = min(span.last, @ends else span.last)
  var date = span.first
  while date <= last {
    invariant every other: Date {
      if span.first <= other < date { not is_due(self, other) }
    }

    if @is_regular_date(date) { return date }
    date = try if @is_in_term(date) { date.plus_days(1) } else { @next_term_start(date) }
  }

  none
}

fn Series.next_term_start(self, date: Date) -> Date? {
  claim if result is some(next) { date < next }
  claim every term in @terms {
    if date < term.span.first { result is some(next) and next <= term.span.first }
  }

  @terms.map(term => term.span.first).filter(first => date < first).min()
}
