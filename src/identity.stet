// Gives each meeting an identity that edits leave alone, with nothing saved between runs.
//
// An identity comes from the series' patterns and the meeting's planned date. This module must not
// see moves, breaks, terms, times or the dates being published, or editing those could change it.
//
// When a new pattern takes over, a date that both patterns give keeps its identity. The other dates
// of each week or month pair up in order, so Thursday's meeting is still itself on Wednesday.
part proofs/identity

import time { Date }
import ./dates { are_distinct }
import ./pattern { Pattern }
import ./timeline { Timeline }

pub data Identity {
  date: Date,  // The date that the meeting had in the first pattern to plan it.
  // This is 0, unless a meeting that now falls on another day came from that date too. Then it's
  // the number of the change of pattern that added this one.
  change: Int,
}

// Whether each change comes after the series starts, and its pattern starts on the change's date.
pub spec fn is_aligned(timeline: Timeline<Pattern>) -> Bool {
  every change in timeline.changes {
    timeline.first.starts < change.from and change.value.starts == change.from
  }
}

pub spec fn plans(timeline: Timeline<Pattern>, date: Date) -> Bool {
  pattern.falls_on(timeline.on(date), date)
}

// No two meetings in a series' whole life have the same identity.
pub proof fn is_never_shared(timeline: Timeline<Pattern>, a: Date, b: Date) {
  require is_aligned(timeline), plans(timeline, a), plans(timeline, b), a != b
  claim identity_of(timeline, a) != identity_of(timeline, b)

  // Each date belongs to the pattern that's in force on it.
  in_force(timeline, a)
  in_force(timeline, b)
  differ(patterns_of(timeline), spell_of(timeline, a), a, spell_of(timeline, b), b)
}

// Until the pattern changes, a meeting is known by its own date.
pub proof fn begins_as_its_date(timeline: Timeline<Pattern>, date: Date) {
  require every change in timeline.changes { date < change.from }
  claim identity_of(timeline, date) == Identity { date, change: 0 }
}

// Adding, rewriting or removing changes that come after a meeting leaves its identity alone.
pub proof fn ignores_later_changes(
  before: Timeline<Pattern>,
  after: Timeline<Pattern>,
  kept: Size,
  date: Date,
) {
  require is_aligned(before), begin_alike(before, after, kept)
  require every change in before.changes[kept..] { date < change.from }
  require every change in after.changes[kept..] { date < change.from }
  claim identity_of(after, date) == identity_of(before, date)

  counts_a_prefix(before, before.changes.size, date)
  counts_a_prefix(after, after.changes.size, date)
  prove spell_of(after, date) == spell_of(before, date) <= kept
  same_identity(patterns_of(before), patterns_of(after), spell_of(before, date), date)
}

// When a change is added after the others, a meeting whose date stays keeps its identity.
pub proof fn stays_with_its_date(before: Timeline<Pattern>, after: Timeline<Pattern>, date: Date) {
  require adds_a_change(before, after), plans(before, date), plans(after, date)
  claim identity_of(after, date) == identity_of(before, date)

  if date < latest(after).starts {
    ignores_later_changes(before, after, before.changes.size, date)
  } else {
    inherits(before, after, date, date)
  }
}

// If that change trades one date for another in some week, fortnight or month, and leaves the rest
// of it alone, then it's still the same meeting.
pub proof fn follows_its_meeting(
  before: Timeline<Pattern>,
  after: Timeline<Pattern>,
  was: Date,
  now: Date,
) {
  require adds_a_change(before, after), trades(latest(before), latest(after), was, now)
  claim identity_of(after, now) == identity_of(before, was)

  only_pair(latest(before), latest(after), was, now)
  inherits(before, after, was, now)
}

// Editing `starts` changes no identity, so long as the first pattern keeps its weeks or months.
pub proof fn ignores_a_start_in_step(
  before: Timeline<Pattern>,
  after: Timeline<Pattern>,
  date: Date,
) {
  require pattern.are_in_step(before.first, after.first), is_aligned(before), is_aligned(after)
  require after.changes.size == before.changes.size
  require have_same_changes(before, after, before.changes.size)

  claim identity_of(after, date) == identity_of(before, date)

  counts_a_prefix(before, before.changes.size, date)
  same_identity(patterns_of(before), patterns_of(after), spell_of(before, date), date)
}

// Whether both have the same first pattern and the same first `count` changes, on whatever lines.
spec fn begin_alike(a: Timeline<Pattern>, b: Timeline<Pattern>, count: Int) -> Bool {
  a.first == b.first and have_same_changes(a, b, count)
}

spec fn have_same_changes(a: Timeline<Pattern>, b: Timeline<Pattern>, count: Int) -> Bool {
  count <= min(a.changes.size, b.changes.size) and every at in 0..count {
    a.changes[at].from == b.changes[at].from and a.changes[at].value == b.changes[at].value
  }
}

spec fn adds_a_change(before: Timeline<Pattern>, after: Timeline<Pattern>) -> Bool {
  is_aligned(after)
    and after.changes.size == before.changes.size + 1
    and begin_alike(before, after, before.changes.size)
}

spec fn latest(timeline: Timeline<Pattern>) -> Pattern {
  timeline.changes.last()?.value else timeline.first
}

spec fn trades(earlier: Pattern, later: Pattern, was: Date, now: Date) -> Bool {
  earlier.gives(was) and later.gives(now) and every date: Date {
    (date == was or date == now)
      == (slower(earlier, later).is_same_cycle(now, date)
        and later.starts <= date
        and earlier.gives(date) != later.gives(date))
  }
}

pub fn Identity.of(timeline: Timeline<Pattern>, planned: Date) -> Identity {
  claim result == identity_of(timeline, planned)

  patterns = [timeline.first] + timeline.changes.map(change => change.value)
  var at = timeline.changes.count(change => change.from <= planned), date = planned
  while at > 0 and predecessor(patterns[at - 1], patterns[at], date) is some(earlier) {
    invariant 0 <= at < patterns.size
    invariant origin_of(patterns, at, date)
      == origin_of(patterns, spell_of(timeline, planned), planned)

    date = earlier
    at -= 1
  }

  for from in 0..at {
    invariant every tried in 0..from { not holds_date(patterns, tried, at, date) }

    proof lasts_in_slice(patterns, from, at, from, date)
    if patterns[from].gives(date) and survives(patterns[from..=at], date) {
      return Identity { date, change: at }
    }
  }

  Identity { date, change: 0 }
}

// Whether the first pattern's meeting on `planned` still exists once the others have taken over.
fn survives(patterns: [Pattern], planned: Date) -> Bool {
  claim result == lasts(patterns, 0, patterns.size - 1, planned)

  var date = planned
  for at in 1..patterns.size {
    invariant lasts(patterns, at - 1, patterns.size - 1, date)
      == lasts(patterns, 0, patterns.size - 1, planned)

    if date < patterns[at].starts { return true }
    date = successor(patterns[at - 1], patterns[at], date) else return false
  }

  true
}

// The date that the earlier pattern gave to the later one's meeting on `date`.
fn predecessor(earlier: Pattern, later: Pattern, date: Date) -> Date? {
  if earlier.gives(date) { return date }
  (dropped, added) = differences(earlier, later, date)
  dropped.get(try added.find(date))
}

// The date that the later pattern gives to the earlier one's meeting on `date`.
fn successor(earlier: Pattern, later: Pattern, date: Date) -> Date? {
  if later.gives(date) { return date }
  (dropped, added) = differences(earlier, later, date)
  added.get(try dropped.find(date))
}

// The dates that the later pattern drops and those that it adds, in the cycle that `near` is in.
fn differences(earlier: Pattern, later: Pattern, near: Date) -> (List<Date>, List<Date>) {
  claim are_distinct(result.0) and are_distinct(result.1)
  claim every date: Date {
    is_near = slower(earlier, later).is_same_cycle(near, date) and later.starts <= date
    result.0.has(date) == (is_near and earlier.gives(date) and not later.gives(date))
      and result.1.has(date) == (is_near and later.gives(date) and not earlier.gives(date))
  }

  claim never panics
  claim terminates

  cycle = slower(earlier, later).cycle_around(near).dates().filter(date => date >= later.starts)
  dropped = cycle.filter(date => earlier.gives(date) and not later.gives(date))
  added = cycle.filter(date => later.gives(date) and not earlier.gives(date))
  (dropped, added)
}

fn slower(earlier: Pattern, later: Pattern) -> read Pattern {
  if earlier.cycle_days() > later.cycle_days() { earlier } else { later }
}
