// One dated meeting or other entry, with everything that a feed or a grid shows of it.
import time { Date }
import ./clock_table { ClockTable }
import ./dates { Span }
import ./entry { Entry, EntryKind }
import ./identity { Identity, identity_of, is_aligned }
import ./series { Series, is_due, keeps_extras_apart, meeting_date }
import ./slot { Slot }

// An extra meeting that's moved or cancelled has that status instead.
pub type Status = as_planned | extra | moved | cancelled

// What an occurrence comes from. It's the same for every meeting of a series. A period is a break
// or a term.
pub type About = series(name: Text, sentence: Text) | event(sentence: Text) | period

pub data Occurrence {
  id: Text,
  about: Frozen<About>,
  status: Status,
  when: When,
  title: Text,
  place: Text,
  // Shared, since there may be thousands, and each reader gets a copy.
  audiences: Frozen<List<Text>>,
}

pub type When = all_day(Span) | timed(Slot)

// The dates that it's listed under.
pub fn When.span(self) -> Span {
  match self {
    :all_day(span) => span
    :timed(slot) => Span { first: slot.date, last: slot.date }
  }
}

// Whether this is the series' meeting that's known as `planned`, with all that the plan says of it.
pub spec fn Occurrence.is_meeting(
  self,
  calendar: Str,
  series: Series,
  planned: Date,
  clock: ClockTable,
) -> Bool {
  opaque

  extra = series.extras.get(planned)
  usual_hours = extra?.hours else series.hours.on(planned)
  usual_place = extra?.place else series.place.on(planned)
  (status, hours, place) = match series.exceptions.get(planned)?.action {
    none if extra is not none => (Status.extra, usual_hours, usual_place)
    none => (Status.as_planned, usual_hours, usual_place)
    some(:cancel) => (Status.cancelled, usual_hours, usual_place)
    some(:move(move)) => (Status.moved, move.hours else usual_hours, move.place else usual_place)
  }

  meeting_date(series, planned) is some(date)
    and @id == identifier_of(calendar, series, planned)
    and @about.is_series(series.name)
    and @status == status
    and @when is :timed(slot)
    and slot.fits(date, hours, clock)
    and @title == series.title.on(planned)
    and @place == place
    and @audiences == series.audiences.on(planned)
}

pub spec fn About.is_series(self, wanted: Str) -> Bool {
  self is :series(name, _) and name == wanted
}

// Whether this is that entry, with all that the plan says of it.
pub spec fn Occurrence.is_entry(self, calendar: Str, entry: Entry, clock: ClockTable) -> Bool {
  opaque

  @id == entry_identifier(calendar, entry.name, entry.kind)
    and @status == (if entry.is_cancelled { Status.cancelled } else { Status.as_planned })
    and match entry.hours {
      none => @when == :all_day(entry.span)
      some(hours) => @when is :timed(slot) and slot.fits(entry.span.first, hours, clock)
    }
    and @title == entry.title
    and @place == entry.place
    and @audiences == entry.audiences
}

pub spec fn identifier_of(calendar: Str, series: Series, planned: Date) -> [u8] {
  if series.extras.has(planned) { return extra_identifier(calendar, series.name, planned) }
  spelled(calendar, series.name, identity_of(series.pattern, planned))
}

// The published format. It's stated apart from the code, so that an edit there is noticed.
spec fn spelled(calendar: [u8], series_name: [u8], identity: Identity) -> [u8] {
  change: [u8] = if identity.change == 0 { [] } else { "_" + signed_decimal(identity.change) }
  series_name + "_" + time.date_text(identity.date) + change + "@" + calendar
}

// The same for an extra meeting. Its date alone wouldn't do, since a regular meeting that has
// changed its day may still be known by that.
spec fn extra_identifier(calendar: [u8], series_name: [u8], planned: Date) -> [u8] {
  series_name + "_" + time.date_text(planned) + "_extra@" + calendar
}

// The same for an entry. Nothing else goes into it, so only renaming can change it.
pub spec fn entry_identifier(calendar: [u8], name: [u8], kind: EntryKind) -> [u8] {
  match kind {
    :event => name + "_event@" + calendar
    :holiday => name + "_break@" + calendar
    :term_start => name + "_begins@" + calendar
    :term_end => name + "_ends@" + calendar
  }
}

// Adding, editing or removing extra meetings leaves each regular one just as it was, with its date,
// its hours and its identifier.
pub proof fn ignores_extras(
  calendar: Str,
  before: Series,
  after: Series,
  planned: Date,
  clock: ClockTable,
) {
  require identical(after, Series { ..before, extras: after.extras })
  require keeps_extras_apart(before), keeps_extras_apart(after), is_due(before, planned)
  claim meeting_date(after, planned) == meeting_date(before, planned)
  claim every listed: Occurrence {
    listed.is_meeting(calendar, after, planned, clock)
      == listed.is_meeting(calendar, before, planned, clock)
  }
}

// No two meetings of a plan share an identifier, whatever dates are published.
pub proof fn identifiers_differ(calendar: Str, ours: Series, a: Date, theirs: Series, b: Date) {
  require is_aligned(ours.pattern), not ours.name.has('_'), not theirs.name.has('_')
  require meeting_date(ours, a) is not none, meeting_date(theirs, b) is not none
  require ours.name != theirs.name or (identical(ours, theirs) and a != b)
  claim identifier_of(calendar, ours, a) != identifier_of(calendar, theirs, b)

  (our_identity, their_identity) = (identity_of(ours.pattern, a), identity_of(theirs.pattern, b))
  match (ours.extras.has(a), theirs.extras.has(b)) {
    (true, true) => extras_read_one_way(calendar, ours.name, a, theirs.name, b)
    (true, false) => extra_is_not_regular(calendar, ours.name, a, theirs.name, their_identity)
    (false, true) => extra_is_not_regular(calendar, theirs.name, b, ours.name, our_identity)
    (false, false) => {
      if ours.name == theirs.name { identity.is_never_shared(ours.pattern, a, b) }
      reads_one_way(calendar, ours.name, our_identity, theirs.name, their_identity)
    }
  }
}

// Nor do two entries, unless they have the same kind and name.
pub proof fn entry_identifiers_differ(calendar: [u8], ours: Entry, theirs: Entry) {
  require not ours.name.has('_'), not theirs.name.has('_')
  require ours.kind != theirs.kind or ours.name != theirs.name
  claim entry_identifier(calendar, ours.name, ours.kind)
    != entry_identifier(calendar, theirs.name, theirs.kind)
}

// Nor do an entry and a meeting, even if a break or a term has the series' name.
pub proof fn entry_differs_from_meeting(
  calendar: [u8],
  entry: Entry,
  name: [u8],
  identity: Identity,
) {
  require not entry.name.has('_'), not name.has('_')
  claim entry_identifier(calendar, entry.name, entry.kind) != spelled(calendar, name, identity)

  // A date is longer than any kind's word.
  time.date_text_round_trip(identity.date, [])
}

// Nor do an entry and an extra meeting.
pub proof fn entry_differs_from_extra(calendar: [u8], entry: Entry, name: [u8], planned: Date) {
  require not entry.name.has('_'), not name.has('_')
  claim entry_identifier(calendar, entry.name, entry.kind)
    != extra_identifier(calendar, name, planned)
}

proof fn extras_read_one_way(calendar: [u8], our_name: [u8], a: Date, their_name: [u8], b: Date) {
  claim if extra_identifier(calendar, our_name, a) == extra_identifier(calendar, their_name, b) {
    our_name == their_name and a == b
  }
}

proof fn extra_is_not_regular(
  calendar: [u8],
  our_name: [u8],
  planned: Date,
  their_name: [u8],
  theirs: Identity,
) {
  require not our_name.has('_'), not their_name.has('_')
  claim extra_identifier(calendar, our_name, planned) != spelled(calendar, their_name, theirs)

  // The number of a change is never spelled "extra".
  if extra_identifier(calendar, our_name, planned) == spelled(calendar, their_name, theirs) {
    time.date_text_round_trip(planned, [])
    time.date_text_round_trip(theirs.date, [])
    prove their_name.size == our_name.size
  }
}

proof fn reads_one_way(
  calendar: [u8],
  our_name: [u8],
  ours: Identity,
  their_name: [u8],
  theirs: Identity,
) {
  require not our_name.has('_'), not their_name.has('_')
  claim if spelled(calendar, our_name, ours) == spelled(calendar, their_name, theirs) {
    our_name == their_name and ours == theirs
  }

  // The first '_' ends the name, and a date always takes ten bytes.
  if spelled(calendar, our_name, ours) == spelled(calendar, their_name, theirs) {
    time.date_text_round_trip(ours.date, [])
    time.date_text_round_trip(theirs.date, [])
    prove their_name.size == our_name.size
  }
}

// The meeting that's planned for `planned` and listed under `date`.
pub fn Occurrence.new(
  calendar: Str,
  series: Series,
  about: Frozen<About>,
  planned: Date,
  date: Date,
  clock: ClockTable,
) -> Occurrence {
  // Nothing else goes into the identifier, so no other edit can change it.
  claim result.id == identifier_of(calendar, series, planned)
  claim result.when is :timed(slot) and slot.date == date and slot.times.start < slot.times.end
  claim if meeting_date(series, planned) == date and about.is_series(series.name) {
    result.is_meeting(calendar, series, planned, clock)
  }

  Occurrence {
    id: identifier(calendar, series, planned),
    about,
    status: if series.move_of(planned) is not none {
      :moved
    } else if series.is_cancelled(planned) {
      :cancelled
    } else if series.extras.has(planned) {
      :extra
    } else {
      :as_planned
    },
    when: :timed(Slot(date, series.hours_of(planned), clock)),
    title: series.title.on(planned),
    place: series.place_of(planned),
    audiences: Frozen.of(series.audiences.on(planned)),
  }
}

pub fn Occurrence.of_entry(
  calendar: Str,
  entry: Entry,
  take about: About,
  clock: ClockTable,
) -> Occurrence {
  claim result.is_entry(calendar, entry, clock)

  Occurrence {
    id: "{entry.name}_{entry.kind.suffix}@{calendar}",
    about: Frozen.of(about),
    status: if entry.is_cancelled { :cancelled } else { :as_planned },
    when: match entry.hours {
      none => :all_day(entry.span)
      some(hours) => :timed(Slot(entry.span.first, hours, clock))
    },
    title: entry.title,
    place: entry.place,
    audiences: Frozen.of(entry.audiences),
  }
}

// Subscribers' calendars store these, so changing the format would duplicate every meeting.
fn identifier(calendar: Str, series: Series, planned: Date) -> Text {
  claim result == identifier_of(calendar, series, planned)

  if series.extras.has(planned) { return "{series.name}_{planned}_extra@{calendar}" }

  identity = Identity.of(series.pattern, planned)
  change = if identity.change == 0 { "" } else { "_{identity.change}" }
  "{series.name}_{identity.date}{change}@{calendar}"
}
