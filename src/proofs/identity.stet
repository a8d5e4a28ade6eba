// Why no two meetings share an identity.
//
// Each meeting is traced back to its origin: the pattern that added it, and its date there. Two
// meetings never have the same origin. If their origins have the same date, then the older meeting
// still existed when the newer was added, so the newer one was marked with its change's number.
part of identity

spec fn patterns_of(timeline: Timeline<Pattern>) -> [Pattern] {
  [timeline.first] + timeline.changes.map(change => change.value)
}

// The position in `patterns_of` of the pattern that's in force on `date`.
spec fn spell_of(timeline: Timeline<Pattern>, date: Date) -> Int {
  timeline.changes.count(change => change.from <= date)
}

spec data Origin { at: Int, date: Date }

spec fn origin_of(patterns: [Pattern], at: Int, date: Date) -> Origin {
  claim min(at, 0) <= result.at <= at
  decreases max(at, 0)

  if 0 < at < patterns.size and predecessor(patterns[at - 1], patterns[at], date) is some(earlier) {
    origin_of(patterns, at - 1, earlier)
  } else {
    Origin { at, date }
  }
}

// Whether the meeting that the pattern at `from` puts on `date` still exists at `to`.
spec fn lasts(patterns: [Pattern], from: Int, to: Int, date: Date) -> Bool {
  decreases max(to - from, 0)

  if not (0 <= from < to < patterns.size) or date < patterns[from + 1].starts { return true }
  successor(patterns[from], patterns[from + 1], date) is some(next)
    and lasts(patterns, from + 1, to, next)
}

spec fn holds_date(patterns: [Pattern], from: Int, to: Int, date: Date) -> Bool {
  gives_at(patterns, from, date) and lasts(patterns, from, to, date)
}

spec fn gives_at(patterns: [Pattern], at: Int, date: Date) -> Bool {
  0 <= at < patterns.size and patterns[at].gives(date)
}

spec fn identity_at(patterns: [Pattern], at: Int, date: Date) -> (Date, Int) {
  origin = origin_of(patterns, at, date)
  is_taken = any from in 0..origin.at { holds_date(patterns, from, origin.at, origin.date) }
  (origin.date, if is_taken { origin.at } else { 0 })
}

// `Identity.of` with recursion in place of its loops, which suits a proof by induction.
pub spec fn identity_of(timeline: Timeline<Pattern>, planned: Date) -> Identity {
  (date, change) = identity_at(patterns_of(timeline), spell_of(timeline, planned), planned)
  Identity { date, change }
}

// Whether the pattern at `at` gives `date` before the next one takes over.
spec fn is_held(patterns: [Pattern], at: Int, date: Date) -> Bool {
  gives_at(patterns, at, date) and if at + 1 < patterns.size { date < patterns[at + 1].starts }
}

proof fn lasts_in_slice(patterns: [Pattern], first: Int, to: Int, from: Int, date: Date) {
  require 0 <= first <= from <= to < patterns.size
  claim lasts(patterns[first..=to], from - first, to - first, date)
    == lasts(patterns, from, to, date)
  decreases to - from

  if from < to and successor(patterns[from], patterns[from + 1], date) is some(next) {
    lasts_in_slice(patterns, first, to, from + 1, next)
  }
}

proof fn counts_a_prefix(timeline: Timeline<Pattern>, size: Int, date: Date) {
  require 0 <= size <= timeline.changes.size
  claim every at in 0..size {
    (timeline.changes[at].from <= date)
      == (at < timeline.changes[..size].count(change => change.from <= date))
  }

  if size > 0 { counts_a_prefix(timeline, size - 1, date) }
}

proof fn in_force(timeline: Timeline<Pattern>, date: Date) {
  require is_aligned(timeline), plans(timeline, date)
  claim is_held(patterns_of(timeline), spell_of(timeline, date), date)

  counts_a_prefix(timeline, timeline.changes.size, date)
}

// `successor` undoes `predecessor`, so two meetings never have the same predecessor.
proof fn pairs_up(earlier: Pattern, later: Pattern, date: Date) {
  require later.gives(date)
  claim if predecessor(earlier, later, date) is some(before) {
    earlier.gives(before) and later.starts <= before and successor(earlier, later, before) == date
  }

  if not earlier.gives(date) and predecessor(earlier, later, date) is some(before) {
    prove slower(earlier, later).is_same_cycle(date, before)
    prove slower(earlier, later).cycle_around(before) == slower(earlier, later).cycle_around(date)

    // Both dates are in one cycle, so they are paired from the same two lists.
    prove differences(earlier, later, before) == differences(earlier, later, date)
  }
}

proof fn origin_lasts(patterns: [Pattern], at: Int, date: Date, to: Int) {
  require holds_date(patterns, at, to, date)
  claim holds_date(
    patterns,
    origin_of(patterns, at, date).at,
    to,
    origin_of(patterns, at, date).date,
  )

  if at > 0 and predecessor(patterns[at - 1], patterns[at], date) is some(earlier) {
    pairs_up(patterns[at - 1], patterns[at], date)
    origin_lasts(patterns, at - 1, earlier, to)
  }
}

// Two dates with one origin are the same meeting, or else the later pattern took the other over.
proof fn same_origin(patterns: [Pattern], i: Int, a: Date, j: Int, b: Date) {
  require i <= j, gives_at(patterns, i, a), gives_at(patterns, j, b)
  require origin_of(patterns, i, a) == origin_of(patterns, j, b)
  claim if i == j { a == b } else { patterns[i + 1].starts <= a }
  decreases j

  if j > 0 and predecessor(patterns[j - 1], patterns[j], b) is some(before_b) {
    pairs_up(patterns[j - 1], patterns[j], b)
    if i < j {
      same_origin(patterns, i, a, j - 1, before_b)
    } else if predecessor(patterns[i - 1], patterns[i], a) is some(before_a) {
      pairs_up(patterns[i - 1], patterns[i], a)
      same_origin(patterns, i - 1, before_a, j - 1, before_b)
    }
  }
}

proof fn differ(patterns: [Pattern], i: Int, a: Date, j: Int, b: Date) {
  require is_held(patterns, i, a), is_held(patterns, j, b), a != b
  claim identity_at(patterns, i, a) != identity_at(patterns, j, b)

  if origin_of(patterns, i, a) == origin_of(patterns, j, b) {
    if i <= j { same_origin(patterns, i, a, j, b) } else { same_origin(patterns, j, b, i, a) }
  }

  origin_lasts(patterns, i, a, origin_of(patterns, j, b).at)
  origin_lasts(patterns, j, b, origin_of(patterns, i, a).at)
}

// Whether both lists trace every meeting in the same way, as far as the pattern at `last`.
spec fn agree(ours: [Pattern], theirs: [Pattern], last: Int) -> Bool {
  0 <= last < min(ours.size, theirs.size) and every at in 1..=last {
    ours[at] == theirs[at] and are_alike_from(ours[0], theirs[0], ours[at].starts)
  }
}

spec fn are_alike_from(a: Pattern, b: Pattern, date: Date) -> Bool {
  a == b or pattern.are_in_step(a, b) and a.starts <= date and b.starts <= date
}

proof fn same_pairs(a: Pattern, b: Pattern, later: Pattern, date: Date) {
  require are_alike_from(a, b, later.starts), later.starts <= date
  claim predecessor(a, later, date) == predecessor(b, later, date)
  claim successor(a, later, date) == successor(b, later, date)

  if a != b {
    pattern.in_step(a, b)
    (ours, theirs) = (slower(a, later).cycle_around(date), slower(b, later).cycle_around(date))
    prove every other: Date { ours.has(other) == theirs.has(other) }
    prove ours.has(date) and ours.has(theirs.first) and ours.has(theirs.last)
    prove theirs.has(ours.first) and theirs.has(ours.last)
    prove ours == theirs
    prove differences(a, later, date) == differences(b, later, date)
  }
}

proof fn same_lasting(ours: [Pattern], theirs: [Pattern], from: Int, to: Int, date: Date) {
  require agree(ours, theirs, to)
  claim lasts(ours, from, to, date) == lasts(theirs, from, to, date)
  decreases max(to - from, 0)

  if 0 <= from < to and ours[from + 1].starts <= date {
    same_pairs(ours[from], theirs[from], ours[from + 1], date)
    if successor(ours[from], ours[from + 1], date) is some(next) {
      same_lasting(ours, theirs, from + 1, to, next)
    }
  }
}

proof fn same_identity(ours: [Pattern], theirs: [Pattern], at: Int, date: Date) {
  require agree(ours, theirs, at), if at > 0 { ours[at].starts <= date }
  require every i in 1..at { ours[i].starts <= ours[i + 1].starts }
  claim identity_at(ours, at, date) == identity_at(theirs, at, date)

  if at > 0 {
    same_pairs(ours[at - 1], theirs[at - 1], ours[at], date)
    if ours[0] != theirs[0] { pattern.in_step(ours[0], theirs[0]) }
  }

  if at > 0 and predecessor(ours[at - 1], ours[at], date) is some(earlier) {
    same_identity(ours, theirs, at - 1, earlier)
  } else {
    prove every from in 0..at {
      holds_date(ours, from, at, date) == holds_date(theirs, from, at, date)
    } by {
      same_lasting(ours, theirs, from, at, date)
    }
  }
}

proof fn inherits(before: Timeline<Pattern>, after: Timeline<Pattern>, was: Date, now: Date) {
  require adds_a_change(before, after), latest(after).gives(now)
  require predecessor(latest(before), latest(after), now) == was
  claim identity_of(after, now) == identity_of(before, was)

  count = before.changes.size
  pairs_up(latest(before), latest(after), now)
  counts_a_prefix(after, count + 1, now)
  prove spell_of(before, was) == count and spell_of(after, now) == count + 1
  prove patterns_of(after)[count] == latest(before)
    and patterns_of(after)[count + 1] == latest(after)
  same_identity(patterns_of(before), patterns_of(after), count, was)
}

proof fn only_pair(earlier: Pattern, later: Pattern, was: Date, now: Date) {
  require trades(earlier, later, was, now)
  claim predecessor(earlier, later, now) == was

  (dropped, added) = differences(earlier, later, now)
  prove dropped.has(dropped[0]) and added.has(added[0])
}
