// Something that's on the calendar once, on dates that the plan gives outright: an event, a shown
// break, or the first or last day of a shown term.
import ./dates { Span }
import ./series { Hours }

pub type EntryKind = event | holiday | term_start | term_end

pub data Entry {
  kind: EntryKind,
  name: Text,
  line: Int,  // The line of its heading.
  dates_line: Int,
  title: Text,
  span: Span,
  hours: Hours? = none,  // Without these it lasts all day.
  place: Text = "",
  audiences: List<Text>,
  is_cancelled: Bool = false,
} where hours is none or span.first == span.last

// What it takes for entries' identifiers to be distinct.
pub spec fn are_distinct_entries(entries: [Entry]) -> Bool {
  (every entry in entries { not entry.name.has('_') }) and every i in 0..entries.size, j in 0..i {
    entries[i].kind != entries[j].kind or entries[i].name != entries[j].name
  }
}
