// Spells the identifiers of meetings and entries. identity.stet works out which date goes into a
// regular meeting's.
//
// Subscribers' calendars store these, so the format must never change, or they would show
// everything twice. It's stated twice, in the code and in spec functions, so that an edit to either
// is noticed.
part proofs/identifier

import time { Date }
import ./entry { Entry, EntryKind }
import ./identity { Identity, identity_of, is_aligned }
import ./series { Series, meeting_date }

pub fn of_meeting(calendar: Str, series: Series, planned: Date) -> Text {
  claim result == meeting_identifier(calendar, series, planned)

  if series.extras.has(planned) { return "{series.name}_{planned}_extra@{calendar}" }

  identity = Identity.of(series.pattern, planned)
  change = if identity.change == 0 { "" } else { "_{identity.change}" }
  "{series.name}_{identity.date}{change}@{calendar}"
}

pub fn of_entry(calendar: Str, entry: Entry) -> Text {
  claim result == entry_identifier(calendar, entry.name, entry.kind)

  "{entry.name}_{suffix(entry.kind)}@{calendar}"
}

table suffix(kind: EntryKind) -> Str {
  :event      => "event"
  :holiday    => "break"
  :term_start => "begins"
  :term_end   => "ends"
}

pub spec fn meeting_identifier(calendar: Str, series: Series, planned: Date) -> [u8] {
  if series.extras.has(planned) { return extra_identifier(calendar, series.name, planned) }
  regular_identifier(calendar, series.name, identity_of(series.pattern, planned))
}

spec fn regular_identifier(calendar: [u8], series_name: [u8], identity: Identity) -> [u8] {
  change: [u8] = if identity.change == 0 { [] } else { "_" + signed_decimal(identity.change) }
  series_name + "_" + time.date_text(identity.date) + change + "@" + calendar
}

// An extra meeting's date alone wouldn't do, since a regular meeting that has changed its day may
// still be known by that.
spec fn extra_identifier(calendar: [u8], series_name: [u8], planned: Date) -> [u8] {
  series_name + "_" + time.date_text(planned) + "_extra@" + calendar
}

// Nothing else goes into an entry's, so only renaming can change it.
pub spec fn entry_identifier(calendar: [u8], name: [u8], kind: EntryKind) -> [u8] {
  match kind {
    :event => name + "_event@" + calendar
    :holiday => name + "_break@" + calendar
    :term_start => name + "_begins@" + calendar
    :term_end => name + "_ends@" + calendar
  }
}

// Together, the three lemmas below say that nothing in a plan shares an identifier with anything
// else in it, whatever dates are published. Schedule's claim follows from them, but covers just one
// build. They also keep this year's identifiers apart from those that were published last year.

pub proof fn meetings_differ(calendar: Str, ours: Series, a: Date, theirs: Series, b: Date) {
  require is_aligned(ours.pattern), not ours.name.has('_'), not theirs.name.has('_')
  require meeting_date(ours, a) is not none, meeting_date(theirs, b) is not none
  require ours.name != theirs.name or (identical(ours, theirs) and a != b)
  claim meeting_identifier(calendar, ours, a) != meeting_identifier(calendar, theirs, b)

  (our_identity, their_identity) = (identity_of(ours.pattern, a), identity_of(theirs.pattern, b))
  match (ours.extras.has(a), theirs.extras.has(b)) {
    (true, true) => extras_read_one_way(calendar, ours.name, a, theirs.name, b)
    (true, false) => extra_is_not_regular(calendar, ours.name, a, theirs.name, their_identity)
    (false, true) => extra_is_not_regular(calendar, theirs.name, b, ours.name, our_identity)
    (false, false) => {
      if ours.name == theirs.name { identity.is_never_shared(ours.pattern, a, b) }
      regulars_read_one_way(calendar, ours.name, our_identity, theirs.name, their_identity)
    }
  }
}

pub proof fn entries_differ(calendar: [u8], ours: Entry, theirs: Entry) {
  require not ours.name.has('_'), not theirs.name.has('_')
  require ours.kind != theirs.kind or ours.name != theirs.name
  claim entry_identifier(calendar, ours.name, ours.kind)
    != entry_identifier(calendar, theirs.name, theirs.kind)
}

// This holds even if a break or a term has the series' name.
pub proof fn entry_differs_from_meeting(
  calendar: Str,
  entry: Entry,
  series: Series,
  planned: Date,
) {
  require not entry.name.has('_'), not series.name.has('_')
  claim entry_identifier(calendar, entry.name, entry.kind)
    != meeting_identifier(calendar, series, planned)

  // The meeting may be a regular one.
  entry_is_not_regular(calendar, entry, series.name, identity_of(series.pattern, planned))

  // Or it may be an extra one.
  entry_is_not_extra(calendar, entry, series.name, planned)
}
