import ./helpers { day }
import ./timeline { Change }

fn span(first: Str, last: Str) -> Span { Span { first: day(first), last: day(last) } }

fn period(first: Str, last: Str) -> Period {
  Period { title: "Some days", span: span(first, last), dates_line: 1 }
}

// Its dates in March 2027 are the 4th, 11th, 18th and 25th.
fn thursdays() -> Series {
  Series {
    name: "choir",
    line: 1,
    pattern: Timeline.new(Pattern.read("every Thursday", day("2027-01-01"))),
    hours: Timeline.new(Hours { start: 19 * 60, end: 20 * 60 }),
    title: Timeline.new("Choir"),
    place: Timeline.new(""),
    audiences: Timeline.new(["singers"]),
  }
}

fn Series.move(edit self, planned: Str, to: Str) {
  @exceptions[day(planned)] = Exception { line: 2, action: :move(Move { to: day(to) }) }
}

fn Series.days_in_march(self) -> List<Int> {
  @listings(span("2027-03-01", "2027-03-31")).map((_, date) => Int(date.day)).sorted()
}

test "a series meets on its last day, and no later" {
  expect Series { ..thursdays(), ends: day("2027-03-18") }.days_in_march() == [4, 11, 18]
}

test "terms and breaks include both of their ends" {
  middle = period("2027-03-11", "2027-03-18")
  expect Series { ..thursdays(), terms: [middle] }.days_in_march() == [11, 18]
  expect Series { ..thursdays(), breaks: [middle] }.days_in_march() == [4, 25]
}

test "a meeting can be moved within the window, out of it and into it" {
  var series = thursdays()
  series.move("2027-03-04", "2027-03-05")
  series.move("2027-03-11", "2027-04-02")
  series.move("2027-12-30", "2027-03-18")
  expect series.days_in_march() == [5, 18, 18, 25]
}

test "a meeting can be moved out of a break or into one" {
  var series = thursdays()
  series.breaks.push(period("2027-03-08", "2027-03-21"))
  series.move("2027-03-11", "2027-03-01")
  series.move("2027-03-25", "2027-03-20")
  expect series.days_in_march() == [1, 4, 20]
}

test "moving a meeting that doesn't exist makes none" {
  var series = thursdays()
  series.move("2027-03-03", "2027-03-05")
  expect series.days_in_march() == [4, 11, 18, 25]
}

test "a new pattern takes over on its date" {
  var series = thursdays()
  from = day("2027-03-15")
  expect series.pattern.add(Change { line: 2, from, value: Pattern.read("every Monday", from) })
  expect series.days_in_march() == [4, 11, 15, 22, 29]
}

test "an extra meeting is held out of term, before the start and after the end, but not in a break" {
  var series = Series {
    ..thursdays(),
    pattern: Timeline.new(Pattern.read("every Thursday", day("2027-03-08"))),
    ends: day("2027-03-25"),
    terms: [period("2027-03-01", "2027-03-14")],
    breaks: [period("2027-03-20", "2027-03-22")],
  }

  for date in ["2027-03-04", "2027-03-18", "2027-03-20", "2027-03-30", "2027-04-01"] {
    series.extras[day(date)] = Extra { line: 2 }
  }

  expect series.days_in_march() == [4, 11, 18, 30]

  series.move("2027-03-20", "2027-03-20")
  series.move("2027-04-01", "2027-03-21")
  expect series.days_in_march() == [4, 11, 18, 20, 21, 30]
}
