// Compares the events, breaks and terms of generated plans with a slow model, from the plan's text
// to the feeds', the grids' and the reports'. The model shares no code with the program.
import time { Date }
import ./clock_table { ClockTable }
import ./dates { Span }
import ./grid
import ./helpers { day, offset_text }
import ./ics
import ./plan_file
import ./read_back { property, vevents }
import ./reports
import ./schedule { Schedule }

// A day counted from Friday 26 March 2027. The clocks change as day 4 begins.
type Day = Int where 0 <= it <= 9
type Hour = Int where 0 <= it <= 23
type Offset = Int where -23 <= it <= 23

// There are few names, so that headings of different kinds often share one.
type Name = a | b | c
type Audiences = red | blue | both
type Scope = everything | only(Name) | except(Name)
type Kind = event(Audiences, Hour?, Bool) | holiday(Audiences?, Scope) | term(Audiences?)
data Heading { name: Name, kind: Kind, days: (Day, Day) }

fn date(days: Int) -> Date { day("2027-03-26").plus_days(days) else panic("it's in 2027") }

fn Audiences.text(self) -> Str {
  if self is :both { "red, blue" } else { @name }
}

fn Heading.first(self) -> Int { min(@days.0, @days.1) }

fn Heading.last(self) -> Int {
  if @kind is :event(_, some(_), _) { @first() } else { max(@days.0, @days.1) }
}

fn Heading.has(self, number: Int) -> Bool { @first() <= number <= @last() }

fn Heading.keyword(self) -> Str {
  match @kind {
    :event(_, _, _) => "event"
    :holiday(_, _) => "break"
    :term(_) => "term"
  }
}

fn Heading.title(self) -> Text { "{@keyword()} {@name}" }

// Drops a heading that repeats another, and an `only` or an `except` that names no event.
fn acceptable(drawn: [Heading]) -> List<Heading> {
  var kept = drawn.group_by(each => each.title()).values().map(same => same[0])
  titles = kept.map(each => each.title())
  for edit heading in kept {
    if heading.kind is :holiday(who, :only(name) | :except(name))
        and not titles.has("event {name}") {
      heading.kind = :holiday(who, :everything)
    }
  }

  kept
}

// Each heading takes five lines, and its dates are on the second.
fn Heading.text(self) -> Text {
  var lines = ["{@keyword()} {@name}: {@title()}"].list()
  lines.push(" dates {date(@first())} to {date(@last())}")
  if @kind is :event(who, hour, is_cancelled) {
    lines.push(" for {who.text()}")
    if hour is some(given) {
      lines.push(" at {given.zero_pad(2)}:00 to {given.zero_pad(2)}:30")
    }

    if is_cancelled { lines.push(" cancelled") }
  }

  if @kind is :holiday(some(who), _) | :term(some(who)) { lines.push(" shown to {who.text()}") }
  if @kind is :holiday(_, :only(name)) { lines.push(" only {name}") }
  if @kind is :holiday(_, :except(name)) { lines.push(" except {name}") }
  lines.grow_to(5, "")
  lines.join("\n") + "\n"
}

// The headings begin on line 6.
fn plan_text(headings: [Heading]) -> Text {
  "calendar c: C\naudience red: R\naudience blue: B\nperson pat: P\n in red, blue\n"
    + headings.map(each => each.text()).join("")
}

data Item { id: Text, title: Text, first: Int, last: Int, hour: Int? = none, who: Audiences }

fn Heading.items(self) -> List<Item> {
  (title, first, last) = (@title(), @first(), @last())
  match @kind {
    :event(who, hour, _) => [Item { id: "{@name}_event@c", title, first, last, hour, who }]
    :holiday(some(who), _) => [Item { id: "{@name}_break@c", title, first, last, who }]
    :term(some(who)) => [
      Item { id: "{@name}_begins@c", title: "{title} begins", first, last: first, who },
      Item { id: "{@name}_ends@c", title: "{title} ends", first: last, last, who },
    ]
    :holiday(none, _) | :term(none) => []
  }
}

// The hour in UTC at which it starts. One that the clocks skip is read as if they hadn't changed.
fn Item.start(self, offsets: (Offset, Offset)) -> Int {
  local = 24 * @first + (@hour else panic("only a timed item has a start"))
  (before, after) = offsets
  if local < 4 * 24 + max(after - before, 0) { local - before } else { local - after }
}

// Readers 0, 1 and 2 are red, blue and pat. The all-day items come first, in the plan's order.
fn items_for(headings: [Heading], reader: Int, offsets: (Offset, Offset)) -> List<Item> {
  items = headings
    .flat_map(each => each.items())
    .filter(item => reader == 2 or item.who is :both or Int(item.who) == reader)
  items.filter(item => item.hour is none) + items
    .filter(item => item.hour is not none)
    .sorted_by(item => (item.start(offsets), item.id[..]))
}

// Gives each entry's identifier, and its whole dates if it has any.
fn read_feed(feed: Str) -> List<Text> {
  vevents(feed).map(vevent => {
    ["UID:", "DTSTART;VALUE=DATE:", "DTEND;VALUE=DATE:"]
      .map(name => property(vevent, name))
      .join(" ")
  })
}

fn Item.in_feed(self) -> Text {
  if @hour is none { "{@id} {date(@first)} {date(@last + 1)}".replace("-", "") } else { "{@id}  " }
}

// Gives the entries of each published day, as their titles and whether they have hours.
fn read_grid(page: Str) -> List<List<(Text, Bool)>> {
  read_back.cells(page).map(cell => {
    cell.map(paragraph => {
      text = paragraph.cut('<').0
      if text.cut_text("–").1 is some(after) { ("{after[6..]}", true) } else { ("{text}", false) }
    })
  })
}

test "each reader's feed and grid have the model's entries, whatever the clocks do" (
  drawn: List<Heading>,
  days: (Day, Day),
  offsets: (Offset, Offset),
) {
  headings = acceptable(drawn)
  (first, last) = (min(days.0, days.1), max(days.0, days.1))
  plan = plan_file.read(plan_text(headings))
  clock = ClockTable.read("""
    starts {date(0)} at {offset_text(offsets.0 * 60)}
    change {date(4)} 00:00 to {offset_text(offsets.1 * 60)}
    ends {date(9)}
    """)
  schedule = Schedule.expand(plan, clock, Span { first: date(first), last: date(last) })
  for at, reader in plan.readers {
    items = items_for(headings, at, offsets)
    published = items.filter(item => item.first <= last and first <= item.last)
    feed = read_feed(ics.feed("", schedule.for_reader(reader), Moment.epoch()))
    expect feed == published.map(item => item.in_feed())

    cells = read_grid(grid.page("", schedule.for_reader(reader), schedule.window).into_text())
    expect cells.size == last - first + 1
    for number in first..=last {
      on_day = items.filter(item => item.first <= number <= item.last)
      expect cells[number - first] == on_day.map(item => (item.title, item.hour is not none))
    }
  }
}

test "the reports of events in breaks are the model's" (drawn: List<Heading>) {
  headings = acceptable(drawn)
  var expected = List<Text>()
  for at, event in headings {
    if event.kind is not :event(_, _, false) { continue }

    for holiday in headings {
      applies = match holiday.kind {
        :holiday(_, :everything) => true
        :holiday(_, :only(name)) => name == event.name
        :holiday(_, :except(name)) => name != event.name
        :event(_, _, _) | :term(_) => false
      }

      if applies and any number in 0..10 { event.has(number) and holiday.has(number) } {
        expected.push("{7 + 5 * at}: {event.name} falls in {holiday.title()}")
      }
    }
  }

  reported = reports.of_plan(plan_file.read(plan_text(headings)))
  expect reported.map(report => "{report.line}: {report.message}") == expected
}
