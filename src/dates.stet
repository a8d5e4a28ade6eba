// Ranges of dates, and times of day.
import time { Date }

pub const minutes_per_day = 24 * 60

// A range of dates that includes both ends.
pub data Span { first: Date, last: Date }

pub fn Span.has(self, date: Date) -> Bool { @first <= date <= @last }

pub fn Span.dates(self) -> List<Date> { @first.through(@last) }

// A time on the local clock, in minutes after midnight.
pub type Minute = Int where 0 <= it < minutes_per_day

pub fn minute_text(minute: Minute) -> Text {
  "{(minute / 60).zero_pad(2)}:{(minute % 60).zero_pad(2)}"
}

expect minute_text(545) == "09:05"
