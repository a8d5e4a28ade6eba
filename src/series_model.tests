// Compares the meetings of generated series with a slow model, from the plan's text to the feeds',
// the grids', the reports' and the sentences'. The model shares no code with the program.
import time { Date }
import ./clock_table { ClockTable }
import ./dates { Span }
import ./english
import ./grid
import ./helpers { day, london }
import ./ics
import ./plan_file
import ./read_back { property, vevents }
import ./reports
import ./schedule { Schedule }
import ./source { Mistake }

// A day counted from Monday 1 March 2027. The clocks go forward on day 27.
type Day = Int where 0 <= it <= 69
type Weekday = Int where 0 <= it <= 6
type Interval = Int where 1 <= it <= 3
type Nth = Int where 0 <= it <= 4
type Hour = Int where 2 <= it <= 22

type Rule = weekly(Weekday, Interval) | nth(Nth, Weekday) | last(Weekday)
type Audiences = red | blue | both

// An exception names a day outright, or picks one that the patterns give or that has an extra.
type Pick = exactly(Day) | given(Day) | added(Day)

type Room = hall | yard

// A move with no day keeps its own.
type Edit =
  | cancel(Pick)
  | move(Pick, Day?, Hour?, Room?)
  | rest(Day, Day)
  | at(Day, Hour)
  | give(Day, Audiences)

data Also { day: Day, hour: Hour?, room: Room? }

data World {
  rule: Rule,
  new_rule: (Day, Rule)?,
  term: (Day, Day)?,
  edits: List<Edit>,
  extras: List<Also>,
}

data Vevent { start: Text, end: Text, id: Text, place: Text, is_cancelled: Bool }

const weekdays = ["Monday", "Tuesday", "Wednesday", "Thursday", "Friday", "Saturday", "Sunday"]
const ordinals = ["first", "second", "third", "fourth", "fifth"]

fn date(days: Int) -> Date { day("2027-03-01").plus_days(days) else panic("it's in 2027") }

fn Rule.phrase(self) -> Text {
  match self {
    :weekly(weekday, weeks) => "{weekdays[weekday]} every {weeks} weeks"
    :nth(nth, weekday) => "{ordinals[nth]} {weekdays[weekday]} monthly"
    :last(weekday) => "last {weekdays[weekday]} monthly"
  }
}

// Finds the days as a person would, by stepping along a wall calendar.
fn Rule.days(self, from: Int) -> List<Int> {
  var found = List<Int>()
  match self {
    :weekly(weekday, weeks) => {
      var next = from
      while next % 7 != weekday { next += 1 }
      while next < 92 {
        found.push(next)
        next += 7 * weeks
      }
    }
    :nth(nth, weekday) =>
      found = columns(weekday).filter_map(column => column.get(nth).map(n => Int(n)))
    :last(weekday) => found = columns(weekday).map(column => column[column.size - 1])
  }

  found.filter(each => each >= from)
}

// The days with this weekday in each of March, April and May.
fn columns(weekday: Int) -> List<List<Int>> {
  List.filled_by(92, n => n).filter(n => n % 7 == weekday).group_by(n => date(n).month).values()
}

fn World.pattern_days(self) -> List<Int> {
  (from, rule) = @new_rule else return @rule.days(0)
  @rule.days(0).filter(each => each <= from) + rule.days(from + 1)
}

fn World.is_regular(self, number: Int) -> Bool {
  @pattern_days().has(number)
    and if @term is some((a, b)) { is_between(number, a, b) } else { true }
}

fn World.regular_days(self) -> List<Int> { @pattern_days().filter(number => @is_regular(number)) }
fn World.extra_days(self) -> List<Int> { @extras.map(also => Int(also.day)) }

fn World.picked(self, pick: Pick) -> Int {
  given = @pattern_days()
  match pick {
    :exactly(n) => n
    :given(n) => if given.is_empty() { n } else { given[n % given.size] }
    :added(n) => if @extras.is_empty() { n } else { @extras[n % @extras.size].day }
  }
}

// Two edits with the same subject would be refused, so only the first of them is kept.
fn World.subject(self, change: Edit) -> Text {
  match change {
    :cancel(pick) | :move(pick, _, _, _) => "meeting {@picked(pick)}"
    :rest(a, b) => "rest {a} {b}"
    :at(from, _) => "at {from}"
    :give(from, _) => "give {from}"
  }
}

fn World.has_room_for(self, also: Also) -> Bool {
  not @is_regular(also.day) and not @extra_days().has(also.day)
}

fn World.without_clashes(self) -> World {
  var world = World { ..self, edits: [], extras: [] }
  for also in @extras.first_items(5) {
    if world.has_room_for(also) { world.extras.push(also) }
  }

  for change in @edits.first_items(12) {
    subject = world.subject(change)
    if not world.edits.any(kept => world.subject(kept) == subject) { world.edits.push(change) }
  }

  world
}

fn between(a: Int, b: Int) -> Text { "{date(min(a, b))} to {date(max(a, b))}" }
fn is_between(n: Int, a: Int, b: Int) -> Bool { a <= n <= b or b <= n <= a }
fn hours(hour: Int) -> Text { "{hour.zero_pad(2)}:00 to {hour.zero_pad(2)}:45" }

fn at_and_in(hour: Hour?, room: Room?) -> Text {
  var text = ""
  if hour is some(given) { text += " at {hours(given)}" }
  if room is some(given) { text += " in {given.name}" }
  text
}

fn World.text(self) -> Text {
  var top = "calendar c: C\naudience red: R\naudience blue: B\nperson pat: P\n in red, blue\n"
  var series = "series s: S\n for red, blue\n starts 2027-03-01\n at {hours(19)}\n"
  series += " meets {@rule.phrase()}\n"
  if @new_rule is some((from, rule)) { series += " from {date(from + 1)} meets {rule.phrase()}\n" }
  if @term is some((a, b)) {
    top += "term t: T\n dates {between(a, b)}\n"
    series += " during term\n"
  }

  for change in @edits {
    match change {
      :cancel(pick) => series += " cancel {date(@picked(pick))}\n"
      :move(pick, to, hour, room) => {
        series += " move {date(@picked(pick))} to {date(to else @picked(pick))}"
        series += "{at_and_in(hour, room)}\n"
      }
      :rest(a, b) => top += "break b{a}-{b}: B\n dates {between(a, b)}\n"
      :at(from, hour) => series += " from {date(from + 1)} at {hours(hour)}\n"
      :give(from, who) => {
        series += " from {date(from + 1)} for {if who is :both { "red, blue" } else { who.name }}\n"
      }
    }
  }

  for also in @extras {
    series += " also {date(also.day)}{at_and_in(also.hour, also.room)}\n"
  }

  top + series
}

// `hour` is local, and `audiences` are those whose feeds it's in.
data Meeting {
  planned: Int,
  day: Int,
  hour: Int,
  room: Room? = none,
  audiences: Audiences,
  is_cancelled: Bool,
  is_marked_extra: Bool = false,
}

fn World.meeting(self, planned: Int) -> Meeting? {
  if not @is_regular(planned) and not @extra_days().has(planned) { return none }

  var meeting = Meeting { planned, day: planned, hour: 19, audiences: :both, is_cancelled: false }
  for earlier in 0..planned {
    for change in @edits {
      if change is :at(from, hour) and from == earlier { meeting.hour = hour }
      if change is :give(from, who) and from == earlier { meeting.audiences = who }
    }
  }

  if @extras.first_where(each => each.day == planned) is some(also) {
    meeting = Meeting {
      ..meeting,
      hour: also.hour else meeting.hour,
      room: also.room,
      is_marked_extra: true,
    }
  }

  for change in @edits {
    if change is :cancel(pick) and @picked(pick) == planned {
      meeting = Meeting { ..meeting, is_cancelled: true, is_marked_extra: false }
    }

    if change is :move(pick, to, hour, room) and @picked(pick) == planned {
      meeting = Meeting {
        ..meeting,
        day: to else planned,
        hour: hour else meeting.hour,
        room: room else meeting.room,
        is_marked_extra: false,
      }

      gives_way = meeting.day == planned and (hour is not none or room is not none)
      if not gives_way { return meeting }
    }
  }

  if @edits.any(change => change is :rest(a, b) and is_between(planned, a, b)) { return none }
  meeting
}

fn Meeting.vevent(self, id: Str) -> Vevent {
  utc_hour = if @day >= 27 { @hour - 1 } else { @hour }
  start = "{date(@day)}T{utc_hour.zero_pad(2)}0000Z".replace("-", "")
  place = if @room is some(room) { "{room.name}" } else { "" }
  Vevent { start, end: start.replace("0000Z", "4500Z"), id, place, is_cancelled: @is_cancelled }
}

// Runs the real code, and reads the meetings back out of the feeds of red, blue and pat.
fn real_feeds(text: Str, first: Int, last: Int) -> List<List<Vevent>> {
  plan = plan_file.read(text)
  window = Span { first: date(first), last: date(last) }
  schedule = Schedule.expand(plan, ClockTable.read(london), window)
  plan.readers.map(reader => {
    feed = ics.feed("", schedule.for_reader(reader), Moment.epoch())
    vevents(feed).map(vevent => Vevent {
      start: property(vevent, "DTSTART:"),
      end: property(vevent, "DTEND:"),
      id: property(vevent, "UID:"),
      place: property(vevent, "LOCATION:"),
      is_cancelled: property(vevent, "STATUS:") == "CANCELLED",
    })
  })
}

test "feeds and reports match the model, and no edit changes an identifier" (
  drawn: World,
  window: (Day, Day)?,
) {
  world = drawn.without_clashes()

  // Each meeting has to have the identifier that it had before there were any edits.
  unedited = real_feeds(World { ..world, term: none, edits: [], extras: [] }.text(), 0, 91)[0]
  given = world.pattern_days()
  expect unedited.size == given.size

  var ids = Map<Int, Text>()
  for at, planned in given { ids[planned] = unedited[at].id }
  for planned in world.extra_days() { ids[planned] = "s_{date(planned)}_extra@c" }

  (a, b) = window else (0, 69)
  for reader, feed in real_feeds(world.text(), min(a, b), max(a, b)) {
    var expected = List<Vevent>()
    for planned, id in ids {
      meeting = world.meeting(planned) else continue
      is_theirs = reader == 2 or meeting.audiences is :both or Int(meeting.audiences) == reader
      if is_theirs and is_between(meeting.day, a, b) { expected.push(meeting.vevent(id)) }
    }

    expect feed == expected.sorted_by(each => (each.start[..], each.id[..]))
  }

  reported = plan_file.read(world.text()).series.flat_map(reports.of_series)
  for change in world.edits {
    if change is :cancel(pick) | :move(pick, _, _, _) {
      planned = world.picked(pick)
      verb = if change is :cancel(_) { "cancel" } else { "move" }
      is_reported =
        reported.any(report => report.message.contains(" to {verb} on {date(planned)}:"))
      expect is_reported == (world.meeting(planned) is none)
    }
  }

  stopped = world.extra_days().filter(planned => world.meeting(planned) is none)
  expect reported.map(report => report.message).filter(message => message.contains("extra"))
    == stopped.map(planned => "s has no extra meeting on {date(planned)}: that's during B")
}

// Days and hours that are drawn freely seldom meet, so this sends the first few meetings to each
// other's days, at one of two hours or at their own.
type Few = Int where 0 <= it <= 3
data Shuffle { from: Few, to: Few, is_late: Bool?, room: Room? }

fn World.shuffled(self, shuffles: [Shuffle]) -> World {
  world = @without_clashes()
  days =
    world.extra_days().first_items(1).list() + world.pattern_days().filter(number => number <= 69)
  if days.is_empty() { return world }

  moves = shuffles.first_items(4).map(each => {
    hour: Hour? = each.is_late.map(is_late => if is_late { Hour(19) } else { Hour(2) })
    Edit.move(
      :exactly(days[each.from % days.size]),
      Day(days[each.to % days.size]),
      hour,
      each.room,
    )
  })

  World { ..world, edits: moves + world.edits }.without_clashes()
}

test "each move is reported once if its meeting has another's date and start, and otherwise isn't" (
  drawn: World,
  shuffles: List<Shuffle>,
) {
  world = drawn.shuffled(shuffles)
  text = world.text()
  meetings =
    (world.regular_days() + world.extra_days()).filter_map(planned => world.meeting(planned))

  var expected = List<Mistake>()
  for ours in meetings {
    move = text.lines().find_where(line => line.starts_with(" move {date(ours.planned)}"))
    if meetings.count(each => each.day == ours.day and each.hour == ours.hour) > 1 {
      message = "s is listed more than once at {ours.hour.zero_pad(2)}:00 on {date(ours.day)}"
      if move is some(index) { expected.push(Mistake { line: index + 1, message }) }
    }
  }

  reported = reports.of_plan(plan_file.read(text)).filter(each => each.message.contains("listed"))
  expect reported.sorted_by(each => each.line) == expected.sorted_by(each => each.line)
}

test "an 'also' line is refused if, and only if, its date already names a meeting" (
  drawn: World,
  pick: Pick,
) {
  world = drawn.without_clashes()
  number = Day.of(world.picked(pick)) else return
  also = Also { day: number, hour: none, room: none }
  text = world.text() + " also {date(number)}"
  if world.has_room_for(also) {
    expect plan_file.read(text).series[0].extras.has(date(number))
  } else {
    expect plan_file.read(text) fails Mistake { .. }
  }
}

test "each day of the grid has the model's meetings, and no others" (drawn: World) {
  world = drawn.without_clashes()
  window = Span { first: date(0), last: date(69) }
  schedule = Schedule.expand(plan_file.read(world.text()), ClockTable.read(london), window)
  cells = read_back.cells(grid.page("", schedule.occurrences, window).into_text())
  expect cells.size == 70

  meetings =
    (world.regular_days() + world.extra_days()).filter_map(planned => world.meeting(planned))
  for number, cell in cells {
    shown = cell.map(paragraph => {
      hour = paragraph.first_bytes(2).to_int() else panic("a meeting begins with its hour")
      (hour, paragraph.contains("(cancelled)"), paragraph.contains("(extra)"))
    })

    expected = meetings
      .filter(each => each.day == number)
      .map(each => (each.hour, each.is_cancelled, each.is_marked_extra))
    expect shown.sorted() == expected.sorted()
  }
}

// Each change of the pattern or the hours begins a new spell.
fn World.spell_of(self, number: Int) -> Int {
  changes = @edits.count(change => change is :at(from, _) and from < number)
  if @new_rule is some((from, _)) and from < number { changes + 1 } else { changes }
}

test "a sentence starts each spell at its first meeting that takes place at its usual time" (
  drawn: World,
) {
  world = drawn.without_clashes()
  unmoved = World { ..world, edits: world.edits.filter(change => change is not :move(_, _, _, _)) }
  var expected = world.regular_days().filter_map(planned => {
    (usual, actual) = (try unmoved.meeting(planned), try world.meeting(planned))
    is_on = (actual.day, actual.hour) == (usual.day, usual.hour) and not actual.is_cancelled
    if is_on { (planned, usual.hour) } else { none }
  })

  expected.dedup_by(((planned, _)) => world.spell_of(planned))

  sentence = english.sentence(plan_file.read(world.text()).series[0]).replace("between", "starting")
  var named = List<(Int, Int)>()
  for number in 0..92 {
    start = " starting {date(number).day} {time.month_names[date(number).month - 1]} 2027"
    (before, some(_)) = sentence.cut_text(start) else continue
    hour = before.last_bytes(5).first_bytes(2).to_int() else panic("its hours come just before")
    named.push((number, hour))
  }

  expect named == expected
}

fn sentence_of(text: Str) -> Text { english.sentence(plan_file.read(text).series[0]) }

test "extra meetings add to a sentence's counts, and change nothing else in it" (drawn: World) {
  world = drawn.without_clashes()
  held =
    Set.of((world.regular_days() + world.extra_days()).filter(n => world.meeting(n) is not none))
  extra = world.extra_days().count(planned => held.has(planned))
  moved =
    world.edits.count(change => change is :move(pick, _, _, _) and held.has(world.picked(pick)))
  cancelled = world.edits.count(change => change is :cancel(pick) and held.has(world.picked(pick)))

  var counts = List<Text>()
  if extra > 0 { counts.push(extra.with_noun("extra meeting")) }
  if moved > 0 { counts.push("{moved.with_noun("meeting")} moved") }
  if cancelled > 0 { counts.push("{cancelled.with_noun("meeting")} cancelled") }
  ending = match counts {
    [] => "."
    [a, b, c] => ", with {a}, {b} and {c}."
    else => ", with {counts.join(" and ")}."
  }

  text = world.text()
  without_extras =
    sentence_of(text.lines().filter(line => not line.starts_with(" also")).join("\n"))
  expect sentence_of(text) == "{without_extras.cut_text(", with").0.trim_suffix(".")}{ending}"
}
