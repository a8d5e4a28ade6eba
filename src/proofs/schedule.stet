// Carries identifier.stet's lemmas over to the occurrences of different headings.
part of schedule

proof fn series_differ(
  calendar: Str,
  clock: ClockTable,
  ours: Series,
  our_meeting: Occurrence,
  theirs: Series,
  their_meeting: Occurrence,
) {
  require ours.name != theirs.name,
    not ours.name.has('_'),
    not theirs.name.has('_'),
    is_aligned(ours.pattern)
  require is_meeting_of(our_meeting, calendar, ours, clock),
    is_meeting_of(their_meeting, calendar, theirs, clock)
  claim our_meeting.id != their_meeting.id

  prove every a: Date, b: Date {
    if our_meeting.is_meeting(calendar, ours, a, clock)
        and their_meeting.is_meeting(calendar, theirs, b, clock) {
      our_meeting.id != their_meeting.id
    }
  } by {
    identifier.meetings_differ(calendar, ours, a, theirs, b)
  }
}

proof fn is_not_a_meeting(
  calendar: Str,
  clock: ClockTable,
  entry: Entry,
  occurrence: Occurrence,
  series: Series,
  meeting: Occurrence,
) {
  require not entry.name.has('_'), not series.name.has('_')
  require occurrence.is_entry(calendar, entry, clock),
    is_meeting_of(meeting, calendar, series, clock)
  claim meeting.id != occurrence.id

  // This holds for the meeting of any date, and so for this one.
  prove every planned: Date {
    if meeting.is_meeting(calendar, series, planned, clock) { meeting.id != occurrence.id }
  } by {
    identifier.entry_differs_from_meeting(calendar, entry, series, planned)
  }
}
