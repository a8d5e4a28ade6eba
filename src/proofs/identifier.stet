// Why an identifier can be read in just one way, for each pair of its forms.
part of identifier

proof fn extras_read_one_way(calendar: [u8], our_name: [u8], a: Date, their_name: [u8], b: Date) {
  claim if extra_identifier(calendar, our_name, a) == extra_identifier(calendar, their_name, b) {
    our_name == their_name and a == b
  }
}

proof fn extra_is_not_regular(
  calendar: [u8],
  our_name: [u8],
  planned: Date,
  their_name: [u8],
  theirs: Identity,
) {
  require not our_name.has('_'), not their_name.has('_')
  claim extra_identifier(calendar, our_name, planned)
    != regular_identifier(calendar, their_name, theirs)

  // The number of a change is never spelled "extra".
  if extra_identifier(calendar, our_name, planned)
      == regular_identifier(calendar, their_name, theirs) {
    time.date_text_round_trip(planned, [])
    time.date_text_round_trip(theirs.date, [])
    prove their_name.size == our_name.size
  }
}

proof fn regulars_read_one_way(
  calendar: [u8],
  our_name: [u8],
  ours: Identity,
  their_name: [u8],
  theirs: Identity,
) {
  require not our_name.has('_'), not their_name.has('_')
  claim if regular_identifier(calendar, our_name, ours)
      == regular_identifier(calendar, their_name, theirs) {
    our_name == their_name and ours == theirs
  }

  // The first '_' ends the name, and a date always takes ten bytes.
  if regular_identifier(calendar, our_name, ours)
      == regular_identifier(calendar, their_name, theirs) {
    time.date_text_round_trip(ours.date, [])
    time.date_text_round_trip(theirs.date, [])
    prove their_name.size == our_name.size
  }
}

proof fn entry_is_not_regular(calendar: [u8], entry: Entry, name: [u8], identity: Identity) {
  require not entry.name.has('_'), not name.has('_')
  claim entry_identifier(calendar, entry.name, entry.kind)
    != regular_identifier(calendar, name, identity)

  // A date is longer than any kind's word.
  time.date_text_round_trip(identity.date, [])
}

proof fn entry_is_not_extra(calendar: [u8], entry: Entry, name: [u8], planned: Date) {
  require not entry.name.has('_'), not name.has('_')
  claim entry_identifier(calendar, entry.name, entry.kind)
    != extra_identifier(calendar, name, planned)
}
