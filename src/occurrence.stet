// An occurrence is one dated meeting or entry, with everything that a feed or a grid shows of it.
import time { Date }
import ./clock_table { ClockTable }
import ./dates { Span }
import ./entry { Entry }
import ./identifier { entry_identifier, meeting_identifier }
import ./series { Series, is_due, keeps_extras_apart, meeting_date }
import ./slot { Slot }

// An extra meeting that's moved or cancelled has that status instead.
pub type Status = as_planned | extra | moved | cancelled

// What an occurrence comes from. It's the same for every meeting of a series. A period is a break
// or a term.
pub type About = series(name: Text, sentence: Text) | event(sentence: Text) | period

pub data Occurrence {
  id: Text,
  about: Frozen<About>,
  status: Status,
  when: When,
  title: Text,
  place: Text,
  // Shared, since there may be thousands, and each reader gets a copy.
  audiences: Frozen<List<Text>>,
}

pub type When = all_day(Span) | timed(Slot)

// The dates that it's listed under.
pub fn When.span(self) -> Span {
  match self {
    :all_day(span) => span
    :timed(slot) => Span { first: slot.date, last: slot.date }
  }
}

// Whether this is the series' meeting that's known as `planned`, with all that the plan says of it.
pub spec fn Occurrence.is_meeting(
  self,
  calendar: Str,
  series: Series,
  planned: Date,
  clock: ClockTable,
) -> Bool {
  opaque

  extra = series.extras.get(planned)
  usual_hours = extra?.hours else series.hours.on(planned)
  usual_place = extra?.place else series.place.on(planned)
  (status, hours, place) = match series.exceptions.get(planned)?.action {
    none if extra is not none => (Status.extra, usual_hours, usual_place)
    none => (Status.as_planned, usual_hours, usual_place)
    some(:cancel) => (Status.cancelled, usual_hours, usual_place)
    some(:move(move)) => (Status.moved, move.hours else usual_hours, move.place else usual_place)
  }

  meeting_date(series, planned) is some(date)
    and @id == meeting_identifier(calendar, series, planned)
    and @about.is_series(series.name)
    and @status == status
    and @when is :timed(slot)
    and slot.fits(date, hours, clock)
    and @title == series.title.on(planned)
    and @place == place
    and @audiences == series.audiences.on(planned)
}

pub spec fn About.is_series(self, wanted: Str) -> Bool {
  self is :series(name, _) and name == wanted
}

// Whether this is that entry, with all that the plan says of it.
pub spec fn Occurrence.is_entry(self, calendar: Str, entry: Entry, clock: ClockTable) -> Bool {
  opaque

  @id == entry_identifier(calendar, entry.name, entry.kind)
    and @status == (if entry.is_cancelled { Status.cancelled } else { Status.as_planned })
    and match entry.hours {
      none => @when == :all_day(entry.span)
      some(hours) => @when is :timed(slot) and slot.fits(entry.span.first, hours, clock)
    }
    and @title == entry.title
    and @place == entry.place
    and @audiences == entry.audiences
}

// Adding, editing or removing extra meetings leaves each regular one just as it was, with its date,
// its hours and its identifier.
pub proof fn ignores_extras(
  calendar: Str,
  before: Series,
  after: Series,
  planned: Date,
  clock: ClockTable,
) {
  require identical(after, Series { ..before, extras: after.extras })
  require keeps_extras_apart(before), keeps_extras_apart(after), is_due(before, planned)
  claim meeting_date(after, planned) == meeting_date(before, planned)
  claim every occurrence: Occurrence {
    occurrence.is_meeting(calendar, after, planned, clock)
      == occurrence.is_meeting(calendar, before, planned, clock)
  }
}

// The meeting that's planned for `planned` and listed under `date`.
pub fn Occurrence.of_meeting(
  calendar: Str,
  series: Series,
  about: Frozen<About>,
  planned: Date,
  date: Date,
  clock: ClockTable,
) -> Occurrence {
  // Nothing else goes into the identifier, so no other edit can change it.
  claim result.id == meeting_identifier(calendar, series, planned)
  claim result.when is :timed(slot) and slot.date == date and slot.times.start < slot.times.end
  claim if meeting_date(series, planned) == date and about.is_series(series.name) {
    result.is_meeting(calendar, series, planned, clock)
  }

  Occurrence {
    id: identifier.of_meeting(calendar, series, planned),
    about,
    status: if series.move_of(planned) is not none {
      :moved
    } else if series.is_cancelled(planned) {
      :cancelled
    } else if series.extras.has(planned) {
      :extra
    } else {
      :as_planned
    },
    when: :timed(Slot(date, series.hours_of(planned), clock)),
    title: series.title.on(planned),
    place: series.place_of(planned),
    audiences: Frozen.of(series.audiences.on(planned)),
  }
}

pub fn Occurrence.of_entry(
  calendar: Str,
  entry: Entry,
  take about: About,
  clock: ClockTable,
) -> Occurrence {
  claim result.is_entry(calendar, entry, clock)

  Occurrence {
    id: identifier.of_entry(calendar, entry),
    about: Frozen.of(about),
    status: if entry.is_cancelled { :cancelled } else { :as_planned },
    when: match entry.hours {
      none => :all_day(entry.span)
      some(hours) => :timed(Slot(entry.span.first, hours, clock))
    },
    title: entry.title,
    place: entry.place,
    audiences: Frozen.of(entry.audiences),
  }
}
