// An organization's plan: its audiences, its people, its series of meetings and its entries.
import ./entry { Entry, are_distinct_entries }
import ./identity { is_aligned }
import ./series { Period, Series, keeps_extras_apart }

pub table ReaderKind | folder: Str {
  audience           | "audiences"
  person             | "people"
}

// Whoever a feed is for. An audience is a reader whose only audience is itself.
pub data Reader { kind: ReaderKind, name: Text, title: Text, audiences: List<Text> }

// `only` and `except` are names of series and events.
pub data Break { period: Period, only: Set<Text>?, except: Set<Text> }

pub fn Break.applies_to(self, name: Text) -> Bool {
  if @only is some(names) { names.has(name) } else { not @except.has(name) }
}

pub data Plan {
  name: Text,  // Part of every identifier, so that no other organization's can be the same.
  title: Text,
  readers: List<Reader>,
  series: List<Series>,
  entries: List<Entry>,  // In the order of their headings.
  breaks: List<Break>,
}

// What it takes for identifiers to be distinct, and for a date to name one meeting of a series at
// most. In an identifier, a '_' ends the name.
pub spec fn Plan.is_well_formed(self) -> Bool {
  (every each in @series { is_aligned(each.pattern) and not each.name.has('_') })
    and (every each in @series { keeps_extras_apart(each) })
    and every i in 0..@series.size, j in 0..i { @series[i].name != @series[j].name }
    and are_distinct_entries(@entries)
}
