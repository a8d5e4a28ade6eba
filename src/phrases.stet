// Reads the phrases that follow the keywords of a plan's lines, such as "19:00 to 20:30". They know
// nothing of the heading that they're under. pattern.stet reads the ones after `meets`.
import time { Date }
import ./dates { Span }
import ./lost_hours { read_without_hours }
import ./series { Extra, Hours, Move, Period }
import ./source { BadPhrase, bad_phrase, first_word, read_date }

// Reads a list of names, each of which has to be one of `known`.
pub fn read_names(phrase: Str, noun: Str, known: Set<Text>) -> List<Text> {
  names = source.list_words(phrase)
  if names.is_empty() { fail bad_phrase("expected a name") }
  for name in names {
    if not known.has(name) { fail bad_phrase("there's no {noun} called '{name}'") }
  }

  Set.of(names).keys()
}

pub fn read_shown(phrase: Str, known: Set<Text>) -> List<Text> {
  ("to", names) = first_word(phrase) else fail bad_phrase("expected 'shown to AUDIENCE'")
  read_names(names, "audience", known)
}

pub fn read_during(phrase: Str, terms: Map<Text, Period>) -> List<Period> {
  if phrase == "term" and not terms.is_empty() { return terms.values() }
  names = read_names(phrase, "term", Set.of(terms.keys()))
  terms.filter((name, _) => names.has(name)).values()
}

pub fn read_hours(phrase: Str) -> Hours {
  [first, "to", last] = phrase.words().list()
    else fail bad_phrase("'{phrase}' isn't a pair of times such as '19:00 to 20:30'")
  start = source.read_minute(first)
  end = source.read_minute(last)
  if start == end {
    fail bad_phrase("a meeting can't start and end at the same time")
  }

  Hours { start, end }
}

pub fn read_span(phrase: Str) -> Span {
  (first, last) = phrase.cut_text(" to ")
  start = read_date(first)
  Span { first: start, last: read_end(last else first, start) }
}

pub fn read_end(word: Str, start: Date) -> Date {
  end = read_date(word)
  if end < start { fail bad_phrase("this ends before it starts") }
  end
}

pub fn read_extra(line: Int, phrase: Str) -> (Date, Extra) {
  (days, ending) = cut_ending(phrase)
  [word] = days.words().list() else fail bad_form("also DATE")
  planned = read_date(word)
  (hours, place) = ending.read()
  (planned, Extra { line, hours, place })
}

pub fn read_move(phrase: Str) -> (Date, Move) {
  (days, ending) = cut_ending(phrase)
  [planned, "to", word] = days.words().list() else fail bad_form("move DATE to DATE")
  to = read_date(word)
  (hours, place) = ending.read()
  (read_date(planned), Move { to, hours, place })
}

// The "at HOURS in PLACE" that may end a `move` or an `also` line, in which each part is optional.
type Ending { hours: Str?, place: Str? }

// Returns the line's dates and its ending, with neither read yet.
fn cut_ending(phrase: Str) -> (Str, Ending) {
  (timing, place) = phrase.cut_text(" in ")
  (days, hours) = timing.cut_text(" at ")
  (days, Ending { hours, place })
}

// The place may name a time only if the hours came before it.
fn Ending.read(self) -> (Hours?, Text?) {
  hours = @hours.map(read_hours)
  place = @place.map(text => {
    if hours is none { read_without_hours(text, :place) } else { "{text}" }
  })

  (hours, place)
}

fn bad_form(beginning: Str) -> BadPhrase {
  bad_phrase("expected '{beginning}', then perhaps 'at TIME to TIME' and 'in PLACE'")
}
