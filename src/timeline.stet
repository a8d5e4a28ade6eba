// A detail of a series, such as its place, which may change from given dates onward.
import time { Date }

pub data Change<T> { line: Int, from: Date, value: T }

pub type Timeline<T> { pub readonly first: T, pub readonly changes: List<Change<T>> }
  claim every i in 0..@changes.size, j in 0..i { @changes[j].from < @changes[i].from }

pub fn Timeline.new(take first: T) -> Timeline<T> { Timeline { first, changes: [] } }

// Returns false, and adds nothing, if there's already a change on that date.
pub fn Timeline.add(edit self, take change: Change<T>) -> Bool {
  claim result == every other in old @changes { other.from != (old change).from }
  claim identical(@first, old @first)
  claim if result {
    any at, added in @changes {
      identical(added, old change) and identical(@changes.without(at), old @changes)
    }
  } else {
    identical(@changes, old @changes)
  }

  at = @changes.find_where(other => other.from >= change.from) else @changes.size
  if @changes.get(at)?.from == change.from { return false }
  @changes.insert(at, change)
  true
}

// The value that's in force on `date`.
pub fn Timeline.on(self, date: Date) -> read T {
  // A change never reaches back before its date.
  claim if @changes.all(change => date < change.from) { identical(result, @first) }
  claim every change in @changes {
    if change.from <= date and not @changes.any(other => change.from < other.from <= date) {
      identical(result, change.value)
    }
  }

  latest = @changes.last_where(change => change.from <= date) else return @first
  latest.value
}

test "each change holds from its date until the next, in whatever order they're added" {
  date = Date { year: 2027, month: 3, day: 1 }
  var place = Timeline.new("hall")
  expect place.add(Change { line: 1, from: date.with_day(20), value: "gym" })
  expect place.add(Change { line: 2, from: date.with_day(10), value: "yard" })
  expect not place.add(Change { line: 3, from: date.with_day(10), value: "roof" })
  expect [9, 10, 19, 20].map(day => "{place.on(date.with_day(day))}")
    == ["hall", "yard", "yard", "gym"]
}
