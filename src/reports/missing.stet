// Reports each `cancel`, `move` or `also` line whose meeting isn't listed, and says why it isn't.
part of reports

// Whether `mistakes` blames each line that cancels or moves a meeting which doesn't exist, and
// each that adds one which isn't held.
pub spec fn tells_of_missing(mistakes: [Mistake], series: Series) -> Bool {
  (every planned, exception in series.exceptions {
    if meeting_date(series, planned) is none {
      any mistake in mistakes { mistake.line == exception.line }
    }
  })
    and every planned, extra in series.extras {
      if meeting_date(series, planned) is none {
        any mistake in mistakes { mistake.line == extra.line }
      }
    }
}

// Whether this is one of those lines.
spec fn blames_a_missing_meeting(series: Series, line: Int) -> Bool {
  (any planned, exception in series.exceptions {
    exception.line == line and meeting_date(series, planned) is none
  })
    or any planned, extra in series.extras {
      extra.line == line and meeting_date(series, planned) is none
    }
}

fn unmatched_exceptions(series: Series) -> List<Mistake> {
  // An exception is reported if its meeting isn't listed, and no other line is.
  claim every planned, exception in series.exceptions {
    if series.listed_date(planned) is none {
      any found in result { found.line == exception.line }
    }
  }

  claim every found in result {
    any planned, exception in series.exceptions {
      found.line == exception.line and series.listed_date(planned) is none
    }
  }

  var unmatched = List<Mistake>()
  for planned, exception in series.exceptions {
    if series.listed_date(planned) is none {
      unmatched.push(Mistake { line: exception.line, message: explain(series, planned, exception) })
    }
  }

  unmatched
}

fn stopped_extras(series: Series) -> List<Mistake> {
  series.extras.filter_map((planned, extra) => {
    if series.listed_date(planned) is not none { return none }

    message = "{series.name} has no extra meeting on {planned}: {why_none(series, planned)}"
    Mistake { line: extra.line, message }
  })
}

fn explain(series: Series, date: Date, exception: Exception) -> Text {
  verb = if exception.action is :cancel { "cancel" } else { "move" }
  reason = match probably_meant(series, date) {
    some(planned) => "the one that was moved there is known as {planned}"
    none => why_none(series, date)
  }

  "{series.name} has no meeting to {verb} on {date}: {reason}"
}

// An unmatched line may have named a moved meeting by its new date. If so, this is its planned one.
fn probably_meant(series: Series, date: Date) -> Date? {
  // A move that a break stops has named its meeting rightly, whatever else was moved to that date.
  if series.move_of(date) is not none and series.names_a_meeting(date) { return none }

  series.exceptions.keys().first_where(planned => series.listed_date(planned) == date)
}

// Why no meeting that's listed has this planned date.
fn why_none(series: Series, date: Date) -> Text {
  if series.names_a_meeting(date) {
    period = series.break_on(date) else panic("nothing else can keep a meeting from being listed")
    "that's during {period.title}"
  } else if date < series.pattern.first.starts {
    "that's before the series starts"
  } else if date > (series.ends else date) {
    "that's after the series ends"
  } else if not series.pattern.on(date).gives(date) {
    "the pattern doesn't give that date"
  } else {
    "that's out of term"
  }
}
