// Makes a plan from the headings of a plan file, whose format README.md describes. blocks.stet
// finds the headings, and phrases.stet reads what their lines say.
import time { Date }
import ./blocks { Block, Kind }
import ./dates { Span }
import ./entry { Entry, EntryKind, are_distinct_entries }
import ./identity { is_aligned }
import ./lost_hours { read_without_hours }
import ./pattern { Pattern }
import ./phrases { read_end, read_hours, read_names, read_span }
import ./plan { Break, Plan, Reader }
import ./series { Action, Exception, Period, Series, keeps_extras_apart }
import ./source { Line, Mistake, bad_phrase, first_word, read_date }
import ./timeline { Change, Timeline }

// What a series or an event can refer to. It may be declared anywhere in the file.
data Declared {
  audiences: Set<Text>,
  series: Set<Text>,
  terms: Map<Text, Period>,
  breaks: Map<Text, Break>,
}

// What was read from the heading, if it's a term's or a break's.
fn Declared.period_of(self, block: Block) -> read Period? {
  match block.kind {
    :term => @terms.get(block.name)
    :holiday => (try @breaks.get(block.name)).period
    else => none
  }
}

pub fn read(text: Str) -> Plan {
  claim if succeeds { result.is_well_formed() }

  all = blocks.read(text)
  calendars = of_kind(all, :calendar)
  calendar = calendars.first()
    else fail Mistake { line: 1, message: "a plan needs a line 'calendar NAME: Title'" }
  if calendars.get(1) is some(second) { fail second.heading.mistake("a plan has one calendar") }

  (series_names, event_names) = (names_of(all, :series), names_of(all, :event))
  subjects = series_names.union(event_names)
  noun = if event_names.is_empty() { "series" } else { "series or event" }
  declared = Declared {
    audiences: names_of(all, :audience),
    series: series_names,
    terms: Map.of(of_kind(all, :term), block => (block.name, read_term(block))),
    breaks: Map.of(
      of_kind(all, :holiday),
      block => (block.name, read_break(block, noun, subjects)),
    ),
  }

  Plan {
    name: calendar.name,
    title: calendar.title,
    readers: of_kind(all, :audience).map(read_audience)
      + of_kind(all, :person).map(block => read_person(block, declared.audiences)),
    series: of_kind(all, :series).map(block => read_series(block, declared)),
    entries: read_all_entries(all, declared),
    breaks: declared.breaks.values(),
  }
}

fn of_kind(all: [Block], kind: Kind) -> List<Block> { all.filter(block => block.kind == kind) }

fn names_of(all: [Block], kind: Kind) -> Set<Text> {
  Set.of(of_kind(all, kind).map(block => block.name))
}

fn read_audience(block: Block) -> Reader {
  Reader { kind: :audience, name: block.name, title: block.title, audiences: [block.name] }
}

fn read_person(block: Block, known: Set<Text>) -> Reader {
  audiences = block.required("in", phrase => read_names(phrase, "audience", known))
  Reader { kind: :person, name: block.name, title: block.title, audiences }
}

fn read_period(block: Block) -> Period {
  line = block.line("dates")
  Period { title: block.title, span: line.read(read_span), dates_line: line.number }
}

fn read_term(block: Block) -> Period {
  if block.name == "term" {
    fail block.heading.mistake("'term' stands for all of the terms")
  }

  read_period(block)
}

// `subjects` are the names that a break can apply to, and `noun` is what they're called.
fn read_break(block: Block, noun: Str, subjects: Set<Text>) -> Break {
  only = block.optional("only", phrase => Set.of(read_names(phrase, noun, subjects)))
  except = block.optional("except", phrase => Set.of(read_names(phrase, noun, subjects)))
  if only is not none and except is not none {
    fail block.heading.mistake("a break can have 'only' or 'except', but not both")
  }

  Break { period: read_period(block), only, except: except else Set() }
}

spec fn comes_from(entry: Entry, block: Block) -> Bool {
  entry.name == block.name and match entry.kind {
    :event => block.kind is :event
    :holiday => block.kind is :holiday
    :term_start | :term_end => block.kind is :term
  }
}

fn read_all_entries(all: [Block], declared: Declared) -> List<Entry> {
  proved require blocks.have_distinct_names(all) and every block in all { not block.name.has('_') }
  claim if succeeds { are_distinct_entries(result) }

  var entries = List<Entry>()
  for at, block in all {
    invariant every entry in entries {
      any done in all[..at] { comes_from(entry, done) }
    }

    entries += read_entries(block, declared)
  }

  entries
}

// What a heading puts on the calendar, apart from meetings.
fn read_entries(block: Block, declared: Declared) -> List<Entry> {
  claim if succeeds {
    every entry in result { comes_from(entry, block) }
  }

  claim if succeeds and not block.name.has('_') { are_distinct_entries(result) }

  if block.kind is :event { return [read_event(block, declared)] }

  period = declared.period_of(block) else return []
  audiences =
    block.optional("shown", phrase => phrases.read_shown(phrase, declared.audiences)) else return []
  check_all_day(period.span, period.dates_line)
  if block.kind is :holiday { return [shown_entry(block, :holiday, period, audiences)] }

  (first, last) = (period.span.first, period.span.last)
  begins = Period { ..period, title: "{period.title} begins", span: Span { first, last: first } }
  ends = Period { ..period, title: "{period.title} ends", span: Span { first: last, last } }
  [
    shown_entry(block, :term_start, begins, audiences),
    shown_entry(block, :term_end, ends, audiences),
  ]
}

fn shown_entry(block: Block, kind: EntryKind, period: Period, audiences: List<Text>) -> Entry {
  Entry {
    kind,
    name: block.name,
    line: block.heading.number,
    dates_line: period.dates_line,
    title: period.title,
    span: period.span,
    audiences,
  }
}

fn read_event(block: Block, declared: Declared) -> Entry {
  if declared.series.has(block.name) {
    fail block.heading.mistake("there's a series called '{block.name}', so an event can't be")
  }

  audiences = block.required("for", phrase => read_names(phrase, "audience", declared.audiences))
  dates_line = block.line("dates")
  span = dates_line.read(read_span)
  hours = block.optional("at", phrase => {
    if span.first != span.last { fail bad_phrase("an event of several days can't have 'at'") }
    read_hours(phrase)
  })

  if hours is none { check_all_day(span, dates_line.number) }
  Entry {
    kind: :event,
    name: block.name,
    line: block.heading.number,
    dates_line: dates_line.number,
    title: block.title,
    span,
    hours,
    place: block.optional("place", phrase => "{phrase}") else "",
    audiences,
    is_cancelled: block.optional("cancelled", _ => true) else false,
  }
}

// A feed gives the day after an all-day entry's last, so there has to be one.
fn check_all_day(span: Span, line: Int) {
  if span.last == dates.last_date {
    fail Mistake { line, message: "an all-day entry has to end before {dates.last_date}" }
  }
}

fn read_series(block: Block, declared: Declared) -> Series {
  claim if succeeds { result.name == block.name and is_aligned(result.pattern) }
  claim if succeeds { keeps_extras_apart(result) }

  starts = block.required("starts", read_date)
  audiences = block.required("for", phrase => read_names(phrase, "audience", declared.audiences))
  var found = Series {
    name: block.name,
    line: block.heading.number,
    pattern: Timeline.new(block.required("meets", phrase => Pattern.read(phrase, starts))),
    hours: Timeline.new(block.required("at", read_hours)),
    title: Timeline.new(block.title),
    place: Timeline.new(block.optional("place", phrase => "{phrase}") else ""),
    audiences: Timeline.new(audiences),
    ends: block.optional("ends", phrase => read_end(phrase, starts)),
    terms: block.optional("during", phrase => phrases.read_during(phrase, declared.terms)) else [],
    breaks: declared.breaks.filter_map((_, each) => {
      if each.applies_to(block.name) { each.period } else { none }
    }),
  }

  for line in block.details {
    match line.keyword {
      "from" => line.read(phrase => add_change(edit found, line.number, phrase, declared.audiences))
      "cancel" => add_exception(edit found, line, line.read(read_date), :cancel)
      "move" => {
        (planned, move) = line.read(phrases.read_move)
        add_exception(edit found, line, planned, :move(move))
      }
      else => {}  // These are read elsewhere.
    }
  }

  // These come last, since any `from` line may decide which dates have a regular meeting.
  for line in block.all("also") { add_extra(edit found, line) }

  found
}

fn add_change(edit found: Series, line: Int, phrase: Str, audiences: Set<Text>) {
  claim found.name == old found.name
  claim if is_aligned(old found.pattern) { is_aligned(found.pattern) }

  (date, rest) = first_word(phrase)
  from = read_date(date)
  if from <= found.pattern.first.starts {
    fail bad_phrase("a change has to come after the series starts")
  }

  (detail, text) = first_word(rest)
  if text.is_empty() {
    fail bad_phrase("expected a line such as 'from 2027-03-01 place Library'")
  }

  is_added = match detail {
    "meets" => found.pattern.add(Change { line, from, value: Pattern.read(text, from) })
    "at" => found.hours.add(Change { line, from, value: read_hours(text) })
    "title" => found.title.add(Change { line, from, value: read_without_hours(text, :title) })
    "place" => found.place.add(Change { line, from, value: read_without_hours(text, :place) })
    "for" =>
      found.audiences.add(Change { line, from, value: read_names(text, "audience", audiences) })
    else => fail bad_phrase("'{detail}' isn't one of: meets, at, title, place, for")
  }

  if not is_added {
    fail bad_phrase("another line changes '{detail}' from {from}")
  }
}

fn add_exception(edit found: Series, line: Line, planned: Date, take action: Action) {
  if found.exceptions.get(planned) is some(other) {
    fail line.mistake("line {other.line} already cancels or moves the meeting of {planned}")
  }

  found.exceptions[planned] = Exception { line: line.number, action }
}

fn add_extra(edit found: Series, line: Line) {
  (date, extra) = line.read(phrase => phrases.read_extra(line.number, phrase))
  if found.extras.get(date) is some(other) {
    fail line.mistake("line {other.line} already adds an extra meeting on {date}")
  }

  if found.is_regular_date(date) {
    fail line.mistake("{date} already names a regular meeting of {found.name}")
  }

  found.extras[date] = extra
}
