// Takes the text of a feed or a grid apart again, so that a test can compare it with a model.

// The text of each VEVENT in a feed.
pub fn vevents(feed: Str) -> List<Str> { feed.split_text("BEGIN:VEVENT").list()[1..].list() }

// The value of a property such as "UID:". It's empty if there's none, and several are joined by
// "|", so that a repeat doesn't go unseen.
pub fn property(vevent: Str, name: Str) -> Text {
  vevent.lines().filter_map(line => line.strip_prefix(name)).join("|")
}

// For each published day of a grid, the markup of each thing on it, less any opening <s>.
pub fn cells(page: Str) -> List<List<Text>> {
  page.split_text("<td><b>").list()[1..].map(rest => {
    paragraphs = rest.cut_text("</td>").0.split_text("<p>").list()
    paragraphs[1..].map(paragraph => "{paragraph.trim_prefix("<s>")}")
  })
}
