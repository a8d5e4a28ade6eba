// Reports each event that falls in a break.
part of reports

// Whether the event is going ahead on a day of a break that applies to it.
spec fn falls_in(event: Entry, holiday: Break) -> Bool {
  event.kind is :event
    and not event.is_cancelled
    and (if holiday.only is some(names) {
      names.has(event.name)
    } else {
      not holiday.except.has(event.name)
    })
    and any date: Date { event.span.has(date) and holiday.period.span.has(date) }
}

// Whether `mistakes` blames the dates of each event that falls in a break.
pub spec fn tells_of_clashes(mistakes: [Mistake], plan: Plan) -> Bool {
  every event in plan.entries, holiday in plan.breaks {
    if falls_in(event, holiday) {
      any mistake in mistakes { mistake.line == event.dates_line }
    }
  }
}

fn clashes_of(event: Entry, breaks: [Break]) -> List<Mistake> {
  claim result.size == breaks.count(holiday => falls_in(event, holiday))
  claim every mistake in result { mistake.line == event.dates_line }

  var found = List<Mistake>()
  for holiday in breaks {
    if clashes(event, holiday) {
      message = "{event.name} falls in {holiday.period.title}"
      found.push(Mistake { line: event.dates_line, message })
    }
  }

  found
}

fn clashes(event: Entry, holiday: Break) -> Bool {
  claim result == falls_in(event, holiday)

  event.kind is :event
    and not event.is_cancelled
    and event.span.overlap(holiday.period.span) is not none
    and holiday.applies_to(event.name)
}
