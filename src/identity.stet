// Gives each meeting an identity that edits leave alone, with nothing saved between runs.
//
// An identity comes from the series' patterns and the meeting's planned date. This module must not
// see moves, breaks, terms, times or the dates being published, or editing those could change it.
//
// When a new pattern takes over, a date that both patterns give keeps its identity. The other dates
// of each week or month pair up in order, so Thursday's meeting is still itself on Wednesday.
import time { Date }
import ./pattern { Pattern }
import ./timeline { Timeline }

pub data Identity {
  date: Date,  // The date that the meeting had in the first pattern to plan it.
  // This is 0, unless a meeting that now falls on another day came from that date too. Then it's
  // the number of the change of pattern that added this one.
  change: Int,
}

pub fn Identity.of(timeline: Timeline<Pattern>, planned: Date) -> Identity {
  patterns = [timeline.first] + timeline.changes.map(change => change.value)
  var at = timeline.changes.count(change => change.from <= planned), date = planned
  while at > 0 and predecessor(patterns[at - 1], patterns[at], date) is some(earlier) {
    date = earlier
    at -= 1
  }

  for from in 0..at {
    if patterns[from].gives(date) and survives(patterns[from..=at], date) {
      return Identity { date, change: at }
    }
  }

  Identity { date, change: 0 }
}

// Whether the first pattern's meeting on `planned` still exists once the others have taken over.
fn survives(patterns: [Pattern], planned: Date) -> Bool {
  var date = planned
  for at in 1..patterns.size {
    if date < patterns[at].starts { return true }
    date = successor(patterns[at - 1], patterns[at], date) else return false
  }

  true
}

// The date that the earlier pattern gave to the later one's meeting on `date`.
fn predecessor(earlier: Pattern, later: Pattern, date: Date) -> Date? {
  if earlier.gives(date) { return date }
  (dropped, added) = differences(earlier, later, date)
  dropped.get(try added.find(date))
}

// The date that the later pattern gives to the earlier one's meeting on `date`.
fn successor(earlier: Pattern, later: Pattern, date: Date) -> Date? {
  if later.gives(date) { return date }
  (dropped, added) = differences(earlier, later, date)
  added.get(try dropped.find(date))
}

// The dates that the later pattern drops and those that it adds, in the cycle that `near` is in.
fn differences(earlier: Pattern, later: Pattern, near: Date) -> (List<Date>, List<Date>) {
  slower = if earlier.cycle_days() > later.cycle_days() { earlier } else { later }
  dates = slower.cycle_around(near).dates().filter(date => date >= later.starts)
  dropped = dates.filter(date => earlier.gives(date) and not later.gives(date))
  added = dates.filter(date => later.gives(date) and not earlier.gives(date))
  (dropped, added)
}
