// Turns hours on the local clock into the instants at which something starts and ends.
import time { Date }
import ./clock_table { ClockTable, Instant, Reading }
import ./dates { Minute, minutes_per_day }
import ./series { Hours }

// Some hours on the date that they're listed under.
pub data Slot {
  date: Date,
  hours: Hours,  // As they're written, whatever the clocks do.
  times: Times,
  local_date: Date,  // This is `date`, unless a clock change delays the start past midnight.
  local_start: Minute,
  local_end: Minute,
}

// `is_delayed` means that the clocks jump over the time at which it should have started.
pub data Times { start: Instant, end: Instant, is_delayed: Bool }

pub spec fn Slot.fits(self, date: Date, hours: Hours, clock: ClockTable) -> Bool {
  @date == date
    and @hours == hours
    and @times.fit(date, hours, clock)
    and time.epoch_day(@local_date) * 1440 + @local_start == clock.shows(@times.start)
    and @local_end == clock.shows(@times.end).floor_mod(1440)
}

pub fn Slot.new(date: Date, hours: Hours, clock: ClockTable) -> Slot {
  claim result.fits(date, hours, clock) and result.times.start < result.times.end

  times = Times.on(date, hours, clock)
  Slot {
    date,
    hours,
    times,
    local_date: clock.date_at(times.start),
    local_start: clock.minute_at(times.start),
    local_end: clock.minute_at(times.end),
  }
}

// Whether these are the times of a meeting on `date` at these local hours.
spec fn Times.fit(self, date: Date, hours: Hours, clock: ClockTable) -> Bool {
  midnight = time.epoch_day(date) * 1440
  opens = midnight + hours.start
  closes = midnight + hours.end + if hours.end < hours.start { 1440 } else { 0 }
  @is_delayed == clock.skips(opens)
    and clock.means(opens, @start)
    and if @is_delayed { @end - @start == closes - opens } else { clock.means(closes, @end) }
}

fn Times.on(date: Date, hours: Hours, clock: ClockTable) -> Times {
  // It starts when the local clock shows its date and hour, if the clock ever does.
  spec wanted = date.day_number() * 1440 + hours.start
  claim result.is_delayed or result.start + clock.offset_at(result.start) == wanted
  claim every instant: Instant {
    if instant + clock.offset_at(instant) == wanted {
      not result.is_delayed and result.start <= instant
    }
  }

  claim result.fit(date, hours, clock)

  // No clock change makes a meeting end before it starts.
  claim result.start < result.end

  opens = clock_table.reading(date, hours.start)
  length = (hours.end - hours.start).floor_mod(minutes_per_day)
  if clock.first_showing(opens) is some(start) {
    closes = Reading(opens + length)
    end = clock.instant_of(closes)
    proof clock_table.keeps_order(clock, opens, start, closes, end)
    return Times { start, end, is_delayed: false }
  }

  // It keeps its length, since its usual end may now be earlier than its start.
  start = clock.instant_of(opens)
  Times { start, end: start + length, is_delayed: true }
}
