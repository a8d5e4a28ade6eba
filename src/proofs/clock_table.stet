// Lemmas about the times that a clock skips or repeats.
part of clock_table

proof fn only_a_jump_skips(clock: ClockTable, wanted: Reading) {
  require clock.skips(wanted)
  claim clock.changes.last_where(change => change.reading <= wanted) is some(jump)
    and jump.jumps_over(wanted)

  // Otherwise the offset that was last set would show it.
  offset =
    clock.changes.last_where(change => change.reading <= wanted)?.after else clock.first_offset
  prove clock.shows(wanted - offset) != wanted
}

// A time that the clock shows comes before every later time, however the clock is changed.
pub proof fn keeps_order(
  clock: ClockTable,
  opens: Reading,
  start: Instant,
  closes: Reading,
  end: Instant,
) {
  require not clock.skips(opens),
    clock.means(opens, start),
    clock.means(closes, end),
    opens < closes
  claim start < end

  if clock.skips(closes) {
    // The jump over `closes` shows a later time than `opens`, so it comes after the start.
    prove every jump in clock.changes {
      if jump.jumps_over(closes) { start < jump.instant() }
    } by {
      // Until the start, the clock shows nothing later than `opens`.
      shows_nothing_later_first(clock, opens, start, jump.instant())
    }
  } else {
    shows_nothing_later_first(clock, opens, start, end)
  }
}

proof fn shows_nothing_later_first(
  clock: ClockTable,
  opens: Reading,
  start: Instant,
  other: Instant,
) {
  require not clock.skips(opens), clock.means(opens, start)
  claim if other <= start { clock.shows(other) <= opens }

  // Otherwise the clock was put back in between, and it showed `opens` before that too.
  if clock.changes.last_where(change => change.instant() <= start) is some(latest) {
    prove if opens < latest.reading { clock.shows(opens - latest.before) == opens }
    prove latest.reading <= opens
  }
}
