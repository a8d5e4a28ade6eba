// The supplied table of clock changes, which turns local times into instants.
part proofs/clock_table

import time { Date }
import ./dates { Minute, Span, minutes_per_day }
import ./source { Line, Mistake, bad_phrase }

// What the local clock shows, in minutes since it showed the start of 1970.
pub type Reading = Int where -2_000_000_000 <= it <= 5_000_000_000

// Minutes since the start of 1970 in UTC.
pub type Instant = Int

// How many minutes the local clock is ahead of UTC.
type Offset = Int where -minutes_per_day < it < minutes_per_day

// When the clock reaches `reading`, its offset goes from `before` to `after`.
data Change { reading: Reading, before: Offset, after: Offset }

pub type ClockTable {
  pub readonly covers: Span,
  first_offset: Offset,
  changes: List<Change>,
  offsets: List<Offset>,  // Each offset that's ever in force, once.
}
  claim @offsets.has(@first_offset)
  claim every change in @changes { @offsets.has(change.after) }
  claim is_chain(@first_offset, @changes)

// Each change starts from the offset that the last one left, and comes after all of the earlier
// ones, both in UTC and on the local clock.
spec fn is_chain(first_offset: Offset, changes: [Change]) -> Bool {
  (every at, change in changes {
    change.before == if at == 0 { first_offset } else { changes[at - 1].after }
  })
    and every i in 0..changes.size, j in 0..i {
      changes[i].follows(changes[j]) and changes[j].instant() < changes[i].instant()
    }
}

// What the local clock shows at `instant`.
pub spec fn ClockTable.shows(self, instant: Instant) -> Int { instant + @offset_at(instant) }

pub spec fn ClockTable.skips(self, wanted: Int) -> Bool {
  every instant: Instant { @shows(instant) != wanted }
}

// Whether `instant` is what the local time `wanted` means. That's when the clock first shows it,
// or if the clock jumps over it, when it would have shown it without that jump.
pub spec fn ClockTable.means(self, wanted: Int, instant: Instant) -> Bool {
  if @skips(wanted) {
    any jump in @changes { jump.jumps_over(wanted) and instant == wanted - jump.before }
  } else {
    @shows(instant) == wanted and every other: Instant {
      if @shows(other) == wanted { instant <= other }
    }
  }
}

spec fn Change.jumps_over(self, wanted: Int) -> Bool {
  @reading <= wanted < @reading + @after - @before
}

pub fn reading(date: Date, minute: Minute) -> Reading {
  date.day_number() * minutes_per_day + minute
}

fn Change.instant(self) -> Instant { @reading - @before }

// What the clock shows once it has been changed.
fn Change.new_reading(self) -> Int { @instant() + @after }

pub fn ClockTable.offset_at(self, instant: Instant) -> Int {
  // An offset holds until the clock, still running on it, reaches the time of the next change.
  claim if (if @changes.first() is some(next) { instant + @first_offset < next.reading }) {
    result == @first_offset
  }

  claim every at, change in @changes {
    if change.reading <= instant + change.before
        and (if @changes.get(at + 1) is some(next) { instant + change.after < next.reading }) {
      result == change.after
    }
  }

  @changes.last_where(change => change.instant() <= instant)?.after else @first_offset
}

pub fn ClockTable.date_at(self, instant: Instant) -> Date {
  claim time.epoch_day(result) == @shows(instant).floor_div(1440)

  Date.from_day_number(time.DayNumber((instant + @offset_at(instant)).floor_div(minutes_per_day)))
}

pub fn ClockTable.minute_at(self, instant: Instant) -> Minute {
  claim result == @shows(instant).floor_mod(1440)

  (instant + @offset_at(instant)).floor_mod(minutes_per_day)
}

// Returns the first instant at which the clock shows `wanted`, or none if it jumps over it.
pub fn ClockTable.first_showing(self, wanted: Reading) -> Instant? {
  claim if result is some(found) { found + @offset_at(found) == wanted }
  claim every instant: Instant {
    if instant + @offset_at(instant) == wanted { result is some(found) and found <= instant }
  }

  var first: Instant? = none
  for at, offset in @offsets {
    invariant every tried in @offsets[..at] {
      if @offset_at(wanted - tried) == tried { first is some(found) and found <= wanted - tried }
    }

    instant = wanted - offset
    if @offset_at(instant) == offset and instant <= (first else instant) { first = instant }
  }

  // The loop tried every offset that an instant can have, so it missed none.
  prove every instant: Instant { @offsets.has(@offset_at(instant)) }
  first
}

// As in RFC 5545, a time that the clock jumps over is read as if the clock hadn't changed yet.
pub fn ClockTable.instant_of(self, wanted: Reading) -> Instant {
  claim @means(wanted, result)
  claim never panics

  @first_showing(wanted) else {
    proof only_a_jump_skips(self, wanted)
    jump = @changes.last_where(change => change.reading <= wanted)
      else panic("only a change can skip a time")
    wanted - jump.before
  }
}

pub fn ClockTable.read(text: Str) -> ClockTable {
  lines = source.lines(text)
  [opening, .., closing] = lines
    else fail Mistake { line: 1, message: "a clock table needs a 'starts' line and an 'ends' line" }

  expect_keyword(opening, "starts")
  (first, first_offset) = opening.read(read_start)

  var changes = List<Change>(), offsets: List<Offset> = [first_offset], latest = first
  for line in lines[1..lines.size - 1] {
    expect_keyword(line, "change")
    (date, minute, after) = line.read(read_change)
    before = changes.last()?.after else first_offset
    change = Change { reading: reading(date, minute), before, after }
    if date < latest or (changes.last() is some(previous) and not change.follows(previous)) {
      fail line.mistake("this change has to come after the line above it")
    }

    offsets.push_unique(after)
    changes.push(change)
    latest = date
  }

  expect_keyword(closing, "ends")
  last = closing.read(read_table_date)
  if last < latest { fail closing.mistake("the table can't end before {latest}") }

  ClockTable { covers: Span { first, last }, first_offset, changes, offsets }
}

// Whether the times that this change skips or repeats are all later than those of `previous`.
fn Change.follows(self, previous: Change) -> Bool {
  min(@reading, @new_reading()) > max(previous.reading, previous.new_reading())
}

fn expect_keyword(line: Line, keyword: Str) {
  if line.keyword != keyword {
    fail line.mistake(
      "expected '{keyword}': a clock table has 'starts', then each 'change', then 'ends'"
    )
  }
}

fn read_start(phrase: Str) -> (Date, Offset) {
  [date, "at", offset] = phrase.words().list()
    else fail bad_phrase("expected a line such as 'starts 2027-01-01 at +00:00'")

  (read_table_date(date), read_offset(offset))
}

fn read_change(phrase: Str) -> (Date, Minute, Offset) {
  [date, minute, "to", offset] = phrase.words().list()
    else fail bad_phrase("expected a line such as 'change 2027-03-28 01:00 to +01:00'")

  (read_table_date(date), source.read_minute(minute), read_offset(offset))
}

// A feed's years have four digits, and in UTC a local date may fall in the year before or after.
fn read_table_date(word: Str) -> Date {
  date = source.read_date(word)
  if not (1 <= date.year <= 9998) { fail bad_phrase("the year has to be from 0001 to 9998") }
  date
}

fn read_offset(word: Str) -> Offset {
  if word.strip_prefix("+") is some(ahead) { return source.read_minute(ahead) }
  if word.strip_prefix("-") is some(behind) { return 0 - Int(source.read_minute(behind)) }
  fail bad_phrase("'{word}' isn't an offset from UTC such as +01:00 or -05:00")
}
