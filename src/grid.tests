import time
import zone
import ./clock_table { ClockTable }
import ./helpers { choir_with, day, gala, london, offset_text, times_of }
import ./plan_file
import ./schedule { Schedule }

fn choir_page(
  more: Str,
  first: Str = "2027-03-01",
  last: Str = "2027-03-31",
  clock: Str = london,
) -> Text {
  window = Span { first: day(first), last: day(last) }
  schedule = Schedule.expand(plan_file.read(choir_with(more)), ClockTable.read(clock), window)
  page("Singers", schedule.occurrences, window).into_text()
}

test "every day of every month is under its weekday, in rows of seven" {
  sheets = choir_page("", "2027-01-01", "2027-12-31").split_text("<section>").map(each => "{each}")
  expect sheets.size == 13
  for date in day("2027-01-01").through(day("2027-12-31")) {
    row = sheets[date.month].lines().first_where(line => line.contains("<td><b>{date.day}</b>"))
      else panic("{date} is missing")
    cells = row.split_text("</td>").list()
    expect cells.size == 8
    expect cells[date.weekday() - 1].contains("<b>{date.day}</b>")
    expect cells[date.weekday() - 1].contains("19:00–20:00 Choir") == (date.weekday() == 4)
  }
}

test "a moved meeting is only on its new day, and a cancelled one is struck out" {
  text = choir_page(" move 2027-03-04 to 2027-03-05 in Hall\n cancel 2027-03-11")
  expect text.contains(
    "<td><b>4</b></td><td><b>5</b><p>19:00–20:00 Choir <i>(moved)</i><small>Hall</small></p></td>"
  )
  expect text.contains("<b>11</b><p><s>19:00–20:00 Choir</s> <i>(cancelled)</i></p>")
  expect text.count("<li><b>Choir:</b> Meets every Thursday") == 1
}

test "a day has all of its meetings in order of their start, and each series has its sentence" {
  text = choir_page("""
    series juniors: Choir
      for singers
      meets first Thursday monthly
      at 18:00 to 21:00
      starts 2027-01-01
    """)
  expect text.contains("<td><b>4</b><p>18:00–21:00 Choir</p><p>19:00–20:00 Choir</p></td>")
  expect text.count("<li><b>Choir:</b> Meets {each("every", "on the first")} Thursday") == 1
}

test "days that aren't published are shaded" {
  expect choir_page("", "2027-03-05").contains("<td class='outside'>4</td><td><b>5</b></td>")
}

// The text of each sheet's header, a line at a time.
fn headers(page: Str) -> List<List<Text>> {
  page.split_text("<header>").list()[1..].map(rest => {
    tags = rest.cut_text("</header>").0.split('<')
    tags.map(tag => "{tag.cut('>').1 else ""}").filter(text => not text.is_empty())
  })
}

test "a sheet that's only partly published says so by its heading" {
  expect headers(choir_page("", "2027-01-15", "2027-02-10")) == [
    ["January 2027", "Shows 15 to 31 January only.", "Singers"],
    ["February 2027", "Shows 1 to 10 February only.", "Singers"],
  ]
}

test "a sheet names a single day, though it has no meetings" {
  expect headers(choir_page("", "2027-01-15", "2027-01-15"))
    == [["January 2027", "Shows 15 January only.", "Singers"]]
}

expect headers(choir_page("")) == [["March 2027", "Singers"]]

// A day counted from 1 December 2027, so that the dates cross a new year and a leap day.
type Day = Int where 0 <= it <= 121

test "a sheet names the days that it covers if, and only if, it has others" (a: Day, b: Day) {
  published = day("2027-12-01").through(day("2028-03-31"))[min(a, b)..max(a, b) + 1].list()
  window = Span { first: published[0], last: published[published.size - 1] }
  expected = published.group_by(date => date.year_month()).map((month, dates) => {
    name = time.month_names[month.month - 1]
    (first, last) = (dates[0].day, dates[dates.size - 1].day)
    notice: List<Text> = match dates.size {
      1 => ["Shows {first} {name} only."]
      size if size < month.last_day().day => ["Shows {first} to {last} {name} only."]
      else => []
    }

    ["{name} {month.year}"] + notice + ["Singers"]
  })

  expect headers(page("Singers", [], window).into_text()) == expected
}

test "a start that the clocks skip is shown as it is in the feed" {
  expect choir_page(" move 2027-03-04 to 2027-03-28 at 01:30 to 02:00").contains("02:30–03:00")
}

test "a start that the clocks push past midnight says which day it's on" {
  nuuk = "starts 2027-01-01 at -02:00\nchange 2027-03-27 23:00 to -01:00\nends 2027-09-30"
  expect choir_page(" move 2027-03-04 to 2027-03-27 at 23:30 to 01:00", clock: nuuk)
    .contains("<td><b>27</b><p>Sunday 00:30–02:00 Choir")
}

// Samoa once skipped a whole day, and a table may skip up to two.
type HalfHours = Int where -47 <= it <= 47
type HalfHour = Int where 0 <= it <= 47

test "whatever the clocks do, the grid gives the local day and time of the feed's start" (
  before: HalfHours,
  after: HalfHours,
  changes_at: HalfHour,
  starts_at: HalfHour,
) {
  clock = """
    starts 2027-01-01 at {offset_text(before * 30)}
    change 2027-03-31 {minute_text(changes_at * 30)} to {offset_text(after * 30)}
    ends 2027-12-31
    """
  hours = "{minute_text(starts_at * 30)} to {minute_text(starts_at * 30 + 15)}"
  plan = plan_file.read(choir_with(" move 2027-03-04 to 2027-03-31 at {hours}"))
  window = Span { first: day("2027-03-31"), last: day("2027-03-31") }
  occurrences = Schedule.expand(plan, ClockTable.read(clock), window).occurrences

  start = Moment.from_seconds(times_of(occurrences[0]).start * 60)
  change = window.first.start_of_day() + 30m * (changes_at - before)
  local = start + 30m * if start < change { before } else { after }
  expected = zone.format("%A %H:%M", local).trim_prefix("Wednesday ")
  expect page("", occurrences, window).into_text().contains("<td><b>31</b><p>{expected}–")
}

expect choir_page(" place <Hall> & yard").contains("<small>&lt;Hall&gt; &amp; yard</small>")

test "an all-day event is on each of its published days, before the meetings" {
  text = choir_page(gala("2027-03-02 to 2027-03-06", " place Hall"), "2027-03-03", "2027-03-05")
  shown = "<p>Gala<small>Hall</small></p>"
  expect text.contains(
    "<td class='outside'>2</td><td><b>3</b>{shown}</td><td><b>4</b>{shown}<p>19:00–20:00 Choir</p></td>"
      + "<td><b>5</b>{shown}</td><td class='outside'>6</td>"
  )
  expect text.count("Gala") == 3 and text.count("<li>") == 1
}

test "a day's all-day entries are in the plan's order, whenever they began" {
  text =
    choir_page(gala("2027-03-02", "event art: Art\n for singers\n dates 2027-03-01 to 2027-03-02"))
  expect text.contains("<td><b>2</b><p>Gala</p><p>Art</p></td>")
}

test "a cancelled all-day event is struck out" {
  expect choir_page(gala("2027-03-02", " place Hall\n cancelled"))
    .contains("<td><b>2</b><p><s>Gala</s> <i>(cancelled)</i></p></td>")
}

test "a day has its events, breaks and terms in the order of their headings" {
  text = choir_page("""
    break z: Inset day
      dates 2027-03-02
      shown to singers
    {gala("2027-03-02")}
    term a: Short term
      dates 2027-03-02
      shown to singers
    """)
  expect text.contains(
    "<b>2</b><p>Inset day</p><p>Gala</p><p>Short term begins</p><p>Short term ends</p></td>"
  )
  expect text.count("<li>") == 1
}

test "an extra meeting is marked as extra, unless it's moved or cancelled" {
  text = choir_page("""
      also 2027-03-01 in Hall
      also 2027-03-02
      move 2027-03-02 to 2027-03-03
      also 2027-03-05
      cancel 2027-03-05
    """)
  expect text.contains(
    "<td><b>1</b><p>19:00–20:00 Choir <i>(extra)</i><small>Hall</small></p></td><td><b>2</b></td>"
      + "<td><b>3</b><p>19:00–20:00 Choir <i>(moved)</i></p></td>"
      + "<td><b>4</b><p>19:00–20:00 Choir</p></td>"
      + "<td><b>5</b><p><s>19:00–20:00 Choir</s> <i>(cancelled)</i></p></td>"
  )
}
