// Ranges of dates, and times of day.
import time { Date }

pub const minutes_per_day = 24 * 60
pub const last_date = Date { year: 9999, month: 12, day: 31 }

// A range of dates that includes both ends.
pub data Span { first: Date, last: Date }

pub fn Span.has(self, date: Date) -> Bool { @first <= date <= @last }

// The dates that are in both, if there are any.
pub fn Span.overlap(self, other: Span) -> Span? {
  claim if result is some(both) { @has(both.first) and other.has(both.first) }
  claim every date: Date {
    (@has(date) and other.has(date)) == (result is some(both) and both.has(date))
  }

  (first, last) = (max(@first, other.first), min(@last, other.last))
  if first <= last { Span { first, last } } else { none }
}

pub fn Span.dates(self) -> List<Date> {
  claim every date: Date { result.has(date) == (@first <= date <= @last) }
  claim are_distinct(result)

  @first.through(@last)
}

pub spec fn are_distinct(dates: [Date]) -> Bool {
  every i in 0..dates.size, j in 0..i { dates[i] != dates[j] }
}

// Splits all time from the first of `starts` into a span for each. They have to be in order.
pub fn spans_from(starts: [Date]) -> List<Span> {
  List.filled_by(starts.size, at => {
    last = if starts.get(at + 1) is some(next) {
      next.plus_days(-1) else panic("an earlier start comes before it")
    } else {
      last_date
    }

    Span { first: starts[at], last }
  })
}

// A time on the local clock, in minutes after midnight.
pub type Minute = Int where 0 <= it < minutes_per_day

pub fn minute_text(minute: Minute) -> Text {
  "{(minute / 60).zero_pad(2)}:{(minute % 60).zero_pad(2)}"
}

expect minute_text(545) == "09:05"
