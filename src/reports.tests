import ./helpers { choir_with, gala, school }
import ./plan_file

fn reports_for(text: Str) -> List<Text> {
  of_plan(plan_file.read(text)).map(found => "{found.line}: {found.message}")
}

const snow = "\nbreak snow: the snow\n dates 2027-01-14"

expect reports_for(school).is_empty()

test "an exception that matches nothing is reported, with the reason" {
  (date, more, reason) = each(
    ("2027-01-08", "", "the pattern doesn't give that date"),
    ("2026-12-31", "", "that's before the series starts"),
    ("2027-01-14", "\n ends 2027-01-13", "that's after the series ends"),
    ("2027-01-14", "\n from 2027-01-14 meets every Friday", "the pattern doesn't give that date"),
    ("2027-01-14", "\n during t\nterm t: T\n dates 2027-01-07", "that's out of term"),
    ("2027-01-14", snow, "that's during the snow"),
    (
      "2027-01-08",
      "\n move 2027-01-07 to 2027-01-08",
      "the one that was moved there is known as 2027-01-07",
    ),
  )
  expect reports_for(choir_with(" cancel {date}{more}"))
    == ["8: choir has no meeting to cancel on {date}: {reason}"]
}

test "a move has to match too, but can come from a break" {
  expect reports_for(choir_with(" move 2099-01-02 to 2027-01-08"))
    == ["8: choir has no meeting to move on 2099-01-02: the pattern doesn't give that date"]
  expect reports_for(choir_with(" move 2027-01-14 to 2027-01-15{snow}")).is_empty()
}

test "a move that a break stops names the break, even if another meeting was moved to that date" {
  more = " move 2027-01-14 to 2027-01-14 in Hall\n move 2027-01-07 to 2027-01-14{snow}"
  expect reports_for(choir_with(more))
    == ["8: choir has no meeting to move on 2027-01-14: that's during the snow"]
}

test "a cancellation in a break names the meeting that was moved to its date, if there is one" {
  more = " cancel 2027-01-14\n move 2027-01-07 to 2027-01-14{snow}"
  reason = "the one that was moved there is known as 2027-01-07"
  expect reports_for(choir_with(more))
    == ["8: choir has no meeting to cancel on 2027-01-14: {reason}"]
}

test "a change that reaches no meeting is reported" {
  detail =
    each("place Hall", "title Band", "for singers", "at 10:00 to 11:00", "meets every Monday")
  cut_off = each("ends 2027-01-09", "from 2027-01-10 {detail}")
  expect reports_for(choir_with(" from 2027-01-08 {detail}\n {cut_off}"))
    == ["8: this change from 2027-01-08 applies to no meeting of choir"]
}

test "of several changes, the report names the line of the idle one" {
  more = " from 2027-03-01 place Gym\n from 2027-02-01 place Hall\n ends 2027-02-28"
  expect reports_for(choir_with(more))
    == ["8: this change from 2027-03-01 applies to no meeting of choir"]
}

expect reports_for(choir_with(" ends 2027-01-02")) == ["3: choir never meets"]

const summer = "\nbreak summer: the summer\n dates 2027-07-01 to 2027-08-31"

test "an extra meeting that a break stops is reported, even if it's past the end or out of term" {
  more = each(
    "",
    "\n ends 2027-06-30",
    "\n during t\nterm t: T\n dates 2027-01-07",
    "\n move 2027-01-07 to 2027-07-03",
  )
  expect reports_for(choir_with(" also 2027-07-03{more}{summer}"))
    == ["8: choir has no extra meeting on 2027-07-03: that's during the summer"]
}

test "an extra meeting isn't reported if a move overrules the break, or the break is for others" {
  more = each(
    "\n move 2027-07-03 to 2027-07-03{summer}",
    "\n move 2027-07-03 to 2027-07-04 in Hall{summer}",
    "{summer}\n except choir",
  )
  expect reports_for(choir_with(" also 2027-07-03 at 10:00 to 11:00 in Yard{more}")).is_empty()
}

test "an exception for an extra meeting that a break stops is reported too, and names the break" {
  (verb, rest) = each(
    ("cancel", ""),
    ("move", " to 2027-07-03 in Hall"),
    ("move", " to 2027-07-03 in Hall\n move 2027-01-07 to 2027-07-03"),
  )
  expect reports_for(choir_with(" also 2027-07-03\n {verb} 2027-07-03{rest}{summer}")) == [
    "9: choir has no meeting to {verb} on 2027-07-03: that's during the summer",
    "8: choir has no extra meeting on 2027-07-03: that's during the summer",
  ]
}

test "a series with an extra meeting does meet, unless a break stops that" {
  expect reports_for(choir_with(" ends 2027-01-02\n also {each("2026-06-01", "2027-07-03")}"))
    .is_empty()
  expect reports_for(choir_with(" ends 2027-01-02\n also 2027-07-03{summer}"))
    .has("3: choir never meets")
}

test "a change that reaches only an extra meeting isn't reported, unless a break stops that" {
  detail = each("place Hall", "title Band", "for singers", "at 10:00 to 11:00")
  change = " from 2027-07-03 {detail}\n ends 2027-06-30"
  idle = "8: this change from 2027-07-03 applies to no meeting of choir"
  expect reports_for(choir_with("{change}\n also 2027-07-03")).is_empty()
  expect reports_for(choir_with("{change}\n also 2027-07-02")) == [idle]
  expect reports_for(choir_with("{change}\n also 2027-07-03{summer}")).has(idle)
}

test "a change of pattern never applies to an extra meeting" {
  more = each("", "\n cancel 2027-07-05", "\n move 2027-07-05 to 2027-07-06")
  text = choir_with(" from 2027-07-01 meets every Monday\n ends 2027-06-30\n also 2027-07-05{more}")
  expect reports_for(text) == ["8: this change from 2027-07-01 applies to no meeting of choir"]
}

const half_term = "\nbreak half: half term\n dates 2027-02-15 to 2027-02-19"

test "an event is reported if any of its dates is in a break" {
  days = each("2027-02-15", "2027-02-19", "2027-02-12 to 2027-02-15", "2027-02-01 to 2027-02-28")
  expect reports_for(choir_with(gala(days, half_term))) == ["10: gala falls in half term"]
}

test "an event beside a break isn't reported, even if it runs past midnight into it" {
  event = each(gala("2027-02-14", " at 22:00 to 01:00"), gala("2027-02-20 to 2027-02-21"))
  expect reports_for(choir_with(event + half_term)).is_empty()
}

test "an event is reported once for each break, in the plan's order" {
  expect reports_for(choir_with(gala("2027-01-01 to 2027-03-01", half_term + snow)))
    == ["10: gala falls in half term", "10: gala falls in the snow"]
}

test "a break's 'only' and 'except' pick events as they pick series" {
  (line, count) = each(
    ("only gala", 1),
    ("only choir, gala", 1),
    ("only choir", 0),
    ("except gala", 0),
    ("except choir", 1),
  )
  expect reports_for(choir_with(gala("2027-02-15", "{half_term}\n {line}"))).size == count
}

expect reports_for(choir_with(gala("2027-02-15", " cancelled{half_term}"))).is_empty()

test "each move onto another meeting's date and start is reported, even one that keeps its date" {
  twice = "choir is listed more than once at 19:00 on"
  (more, expected) = each(
    (
      " move 2027-03-11 to 2027-03-18\n move 2027-03-18 to 2027-03-18 in Hall",
      ["8: {twice} 2027-03-18", "9: {twice} 2027-03-18"].list(),
    ),
    (
      " move 2027-03-04 to 2027-03-18\n move 2027-03-11 to 2027-03-18 at 19:00 to 22:00",
      ["8: {twice} 2027-03-18", "9: {twice} 2027-03-18"].list(),
    ),
    (
      " move 2027-03-04 to 9999-12-31\n also 2027-03-13\n move 2027-03-13 to 9999-12-31",
      ["8: {twice} 9999-12-31", "10: {twice} 9999-12-31"].list(),
    ),
    (" move 2027-03-04 to 2026-01-01\n also 2026-01-01", ["8: {twice} 2026-01-01"].list()),
  )
  expect reports_for(choir_with(more)) == expected
}

test "a move isn't reported if the other meeting has gone, or starts at another time as written" {
  more = each(
    " move 2027-03-11 to 2027-03-18\n move 2027-03-18 to 2027-03-11",
    " move 2027-03-11 to 2027-03-11",
    " move 2027-01-07 to 2027-01-14{snow}",
    " move 2027-03-11 to 2027-03-18\n ends 2027-03-17",
    " move 2027-03-11 to 2027-03-18 at 19:01 to 20:00",
    " move 2027-03-11 to 2027-03-18\n from 2027-03-12 at 18:00 to 20:00",
    " move 2027-03-11 to 2027-03-28 at 01:30 to 03:00\n also 2027-03-28 at 02:30 to 03:00",
  )
  expect reports_for(choir_with(more)).is_empty()
}
