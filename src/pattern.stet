// Patterns such as "last Thursday monthly", and the dates that they give.
import time { Date }
import ./dates { Span }
import ./source { bad_phrase }

pub table Weekday | number: Int | title: Str {
  monday          | 1           | "Monday"
  tuesday         | 2           | "Tuesday"
  wednesday       | 3           | "Wednesday"
  thursday        | 4           | "Thursday"
  friday          | 5           | "Friday"
  saturday        | 6           | "Saturday"
  sunday          | 7           | "Sunday"
}

pub type Ordinal = first | second | third | fourth | fifth | last

// The days that a pattern picks from each of its weeks or months.
pub type Days =
  | of_week(List<Weekday>)
  | weekdays_of_month(List<Ordinal>, Weekday)
  | day_of_month(time.Day)
  | last_of_month

// How many weeks or months it takes a pattern to come round.
pub type Interval = Int where 1 <= it <= 99

pub data Pattern {
  days: Days,
  interval: Interval,
  starts: Date,
  anchor: Date,  // The first date that it gives. Its weeks or months are counted from here.
}

// What a pattern means, as you'd read it off a wall calendar. It shares no code with `gives`.
pub spec fn falls_on(pattern: Pattern, date: Date) -> Bool {
  anchor = pattern.anchor
  elapsed = if pattern.days is :of_week(_) {
    (monday_of(date) - monday_of(anchor)) / 7
  } else {
    (date.year - anchor.year) * 12 + date.month - anchor.month
  }

  pattern.starts <= date
    and is_one_of(pattern.days, date)
    and elapsed.floor_mod(pattern.interval) == 0
}

spec fn monday_of(date: Date) -> Int { time.epoch_day(date) + 1 - time.weekday_of(date) }

spec fn is_one_of(days: Days, date: Date) -> Bool {
  match days {
    :of_week(weekdays) => any weekday in weekdays { is_weekday(weekday, date) }
    :weekdays_of_month(ordinals, weekday) => {
      is_weekday(weekday, date) and any ordinal in ordinals { is_nth(ordinal, date) }
    }
    :day_of_month(day) => date.day == day
    :last_of_month => days_left_in_month(date) == 0
  }
}

spec fn is_weekday(weekday: Weekday, date: Date) -> Bool {
  time.weekday_of(date) == Int(weekday) + 1
}

spec fn is_nth(ordinal: Ordinal, date: Date) -> Bool {
  match ordinal {
    :first => date.day <= 7
    :second => 8 <= date.day <= 14
    :third => 15 <= date.day <= 21
    :fourth => 22 <= date.day <= 28
    :fifth => 29 <= date.day
    :last => days_left_in_month(date) < 7
  }
}

spec fn days_left_in_month(date: Date) -> Int {
  time.month_length(date.year, date.month) - date.day
}

// Whether `date` is the first, second or other such weekday of its month.
fn Ordinal.fits(self, date: Date) -> Bool {
  match self {
    :last => date.day + 7 > time.days_in_month(date.year, date.month)
    else => (date.day - 1) / 7 == Int(self)
  }
}

fn Days.picks(self, date: Date) -> Bool {
  claim result == is_one_of(self, date)

  match self {
    :of_week(weekdays) => weekdays.any(weekday => weekday.number == date.weekday())
    :weekdays_of_month(ordinals, weekday) => {
      weekday.number == date.weekday() and ordinals.any(ordinal => ordinal.fits(date))
    }
    :day_of_month(day) => date.day == day
    :last_of_month => date.day == time.days_in_month(date.year, date.month)
  }
}

// Numbers the weeks, which begin on Monday. Day 0 was a Thursday.
fn week_number(date: Date) -> Int { (date.day_number() + 3).floor_div(7) }

// The number of weeks or months from the anchor's to the date's.
fn Pattern.periods_until(self, date: Date) -> Int {
  if @days is :of_week(_) {
    week_number(date) - week_number(@anchor)
  } else {
    @anchor.year_month().months_until(date.year_month())
  }
}

pub fn Pattern.gives(self, date: Date) -> Bool {
  claim result == falls_on(self, date)

  date >= @starts and @days.picks(date) and @periods_until(date).floor_mod(@interval) == 0
}

// Roughly how many days it takes the pattern to come round.
pub fn Pattern.cycle_days(self) -> Int {
  @interval * if @days is :of_week(_) { 7 } else { 31 }
}

// The week, fortnight, month or other round of the pattern that `date` is in.
pub fn Pattern.cycle_around(self, date: Date) -> Span {
  claim every other: Date { result.has(other) == @is_same_cycle(date, other) }
  claim never panics
  claim terminates

  cycle = @cycle_number(date)
  var first = date, last = date
  while first.plus_days(-1) is some(before) and @cycle_number(before) == cycle {
    invariant @cycle_number(first) == cycle
    decreases time.epoch_day(first) + 719_528

    first = before
  }

  while last.plus_days(1) is some(after) and @cycle_number(after) == cycle {
    invariant @cycle_number(last) == cycle
    decreases 2_932_896 - time.epoch_day(last)

    last = after
  }

  prove every other: Date { (first <= other <= last) == @is_same_cycle(date, other) } by {
    cycles_are_in_order(self, first, other)
    cycles_are_in_order(self, other, last)
    if first.plus_days(-1) is some(before) {
      cycles_are_in_order(self, other, before)
      cycles_are_in_order(self, before, first)
    }

    if last.plus_days(1) is some(after) {
      cycles_are_in_order(self, after, other)
      cycles_are_in_order(self, last, after)
    }
  }

  Span { first, last }
}

fn Pattern.cycle_number(self, date: Date) -> Int { @periods_until(date).floor_div(@interval) }

pub spec fn Pattern.is_same_cycle(self, a: Date, b: Date) -> Bool {
  @cycle_number(a) == @cycle_number(b)
}

proof fn cycles_are_in_order(pattern: Pattern, a: Date, b: Date) {
  claim if a <= b { pattern.cycle_number(a) <= pattern.cycle_number(b) }
}

// Whether both pick the same days of the same weeks or months, whenever they start.
pub spec fn are_in_step(a: Pattern, b: Pattern) -> Bool {
  a.days == b.days
    and a.interval == b.interval
    and a.periods_until(b.anchor).floor_mod(a.interval) == 0
}

pub proof fn in_step(a: Pattern, b: Pattern) {
  require are_in_step(a, b)
  claim every date: Date {
    if a.starts <= date and b.starts <= date { a.gives(date) == b.gives(date) }
  }

  claim every date: Date, other: Date {
    a.is_same_cycle(date, other) == b.is_same_cycle(date, other)
  }

  prove every date: Date {
    a.cycle_number(date) == b.cycle_number(date) + a.cycle_number(b.anchor)
      and a.periods_until(date).floor_mod(a.interval) == b.periods_until(date).floor_mod(a.interval)
  } by {
    prove a.periods_until(date) == b.periods_until(date) + a.periods_until(b.anchor)
    adds_whole_cycles(b.periods_until(date), a.periods_until(b.anchor), a.interval)
  }
}

proof fn adds_whole_cycles(periods: Int, shift: Int, interval: Interval) {
  require shift.floor_mod(interval) == 0
  claim (periods + shift).floor_div(interval)
    == periods.floor_div(interval) + shift.floor_div(interval)
  claim (periods + shift).floor_mod(interval) == periods.floor_mod(interval)
}

// Reads a pattern that applies from `starts` on.
pub fn Pattern.read(phrase: Str, starts: Date) -> Pattern {
  // Its weeks or months are counted from the first date that fits, on or after `starts`.
  claim if succeeds { result.starts == starts and falls_on(result, result.anchor) }
  claim if succeeds {
    every date: Date {
      if starts <= date < result.anchor { not is_one_of(result.days, date) }
    }
  }

  if runs_ordinals_together(phrase) {
    fail bad_phrase(
      "'{phrase}' isn't a pattern: only 'last' counts from the end of a month, and two meetings "
        + "in a month are written as in 'first and third'"
    )
  }

  words = source.list_words(phrase.lower_ascii()).filter(word => word != "the")
  (days, interval) = read_words(words.map(word => word[..])) else fail bad_phrase(
    "'{phrase}' isn't a pattern such as 'every other Tuesday' or 'last Thursday monthly'"
  )

  var anchor = starts
  while not days.picks(anchor) {
    anchor = anchor.plus_days(1) else fail bad_phrase("the calendar ends before '{phrase}' is due")
  }

  Pattern { days, interval, starts, anchor }
}

// In English, "second last" is one week and "second and last" is two, so here the "and" matters.
fn runs_ordinals_together(phrase: Str) -> Bool {
  spaced = phrase.lower_ascii().replace(",", " and ")
  words = spaced.words().filter(word => word != "the")
  are_ordinals = words.map(word => Ordinal.from_name(word) is not none)
  any at in 1..are_ordinals.size { are_ordinals[at - 1] and are_ordinals[at] }
}

fn read_words(words: [Str]) -> (Days, Interval)? {
  match words {
    ["every", "other", ..] => (try read_weekdays(words[2..]), 2)
    ["every", ..] => (try read_weekdays(words[1..]), 1)
    else => {
      split = try words.find_where(word => word is "every" | "weekly" | "monthly")
      (unit, interval) = try read_frequency(words[split..])
      match unit {
        :week => (try read_weekdays(words[..split]), interval)
        :month => (try read_month_days(words[..split]), interval)
      }
    }
  }
}

type Unit = week | month

fn read_frequency(words: [Str]) -> (Unit, Interval)? {
  match words {
    ["weekly"] => (:week, 1)
    ["monthly"] => (:month, 1)
    ["every", unit] => (try Unit.from_name(unit), 1)
    ["every", "other", unit] => (try Unit.from_name(unit), 2)
    ["every", count, units] => {
      (try Unit.from_name(units.trim_suffix("s")), try Interval.of(try count.to_int()))
    }
    else => none
  }
}

fn read_weekdays(words: [Str]) -> Days? {
  if words.is_empty() or words.any(word => Weekday.from_name(word) is none) { return none }
  :of_week(Weekday.all.filter(weekday => words.has(weekday.name)))
}

fn read_month_days(words: [Str]) -> Days? {
  match words {
    ["last", "day"] => :last_of_month
    ["day", number] => :day_of_month(try time.Day.of(try number.to_int()))
    else => {
      weekday = try Weekday.from_name(try words.last())
      ordinals = words[..words.size - 1]
      if ordinals.is_empty() or ordinals.any(word => Ordinal.from_name(word) is none) {
        return none
      }

      :weekdays_of_month(Ordinal.all.filter(ordinal => ordinals.has(ordinal.name)), weekday)
    }
  }
}
