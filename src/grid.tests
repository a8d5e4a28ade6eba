import ./clock_table { ClockTable }
import ./helpers { choir_with, day, london }
import ./plan_file
import ./schedule { Schedule }

fn choir_page(
  more: Str,
  first: Str = "2027-03-01",
  last: Str = "2027-03-31",
  clock: Str = london,
) -> Text {
  window = Span { first: day(first), last: day(last) }
  schedule = Schedule.expand(plan_file.read(choir_with(more)), ClockTable.read(clock), window)
  page("Singers", schedule.occurrences, window).into_text()
}

test "every day of every month is under its weekday, in rows of seven" {
  sheets = choir_page("", "2027-01-01", "2027-12-31").split_text("<section>").map(each => "{each}")
  expect sheets.size == 13
  for date in day("2027-01-01").through(day("2027-12-31")) {
    row = sheets[date.month].lines().first_where(line => line.contains("<td><b>{date.day}</b>"))
      else panic("{date} is missing")
    cells = row.split_text("</td>").list()
    expect cells.size == 8
    expect cells[date.weekday() - 1].contains("<b>{date.day}</b>")
    expect cells[date.weekday() - 1].contains("19:00–20:00 Choir") == (date.weekday() == 4)
  }
}

test "a moved meeting is only on its new day, and a cancelled one is struck out" {
  text = choir_page(" move 2027-03-04 to 2027-03-05 in Hall\n cancel 2027-03-11")
  expect text.contains(
    "<td><b>4</b></td><td><b>5</b><p>19:00–20:00 Choir <i>(moved)</i><small>Hall</small></p></td>"
  )
  expect text.contains("<b>11</b><p><s>19:00–20:00 Choir</s> <i>(cancelled)</i></p>")
  expect text.count("<li><b>Choir:</b> Meets every Thursday") == 1
}

test "a day has all of its meetings in order of their start, and each series has its sentence" {
  text = choir_page("""
    series juniors: Choir
      for singers
      meets first Thursday monthly
      at 18:00 to 21:00
      starts 2027-01-01
    """)
  expect text.contains("<td><b>4</b><p>18:00–21:00 Choir</p><p>19:00–20:00 Choir</p></td>")
  expect text.count("<li><b>Choir:</b> Meets {each("every", "on the first")} Thursday") == 1
}

test "days that aren't published are shaded" {
  expect choir_page("", "2027-03-05").contains("<td class='outside'>4</td><td><b>5</b></td>")
}

test "a start that the clocks skip is shown as it is in the feed" {
  expect choir_page(" move 2027-03-04 to 2027-03-28 at 01:30 to 02:00").contains("02:30–03:00")
}

test "a start that the clocks push past midnight says which day it's on" {
  nuuk = "starts 2027-01-01 at -02:00\nchange 2027-03-27 23:00 to -01:00\nends 2027-09-30"
  expect choir_page(" move 2027-03-04 to 2027-03-27 at 23:30 to 01:00", clock: nuuk)
    .contains("<td><b>27</b><p>Sunday 00:30–02:00 Choir")
}

expect choir_page(" place <Hall> & yard").contains("<small>&lt;Hall&gt; &amp; yard</small>")
