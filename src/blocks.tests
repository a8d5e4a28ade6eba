import ./source { Mistake }

fn refusal(text: Str) -> Text {
  _ = read(text) catch mistake { return "{mistake.line}: {mistake.message}" }
  "accepted"
}

test "details belong to the heading above them" {
  blocks = read("audience ann: Ann's class\nperson ann: Ann: the teacher\n\n  in ann")
  expect blocks.map(block => (block.kind.keyword(), block.title[..], block.details.size))
    == [("audience", "Ann's class", 0), ("person", "Ann: the teacher", 1)]
  expect blocks[1].required("in", phrase => phrase.size) == 3
}

test "a detail can't be missing or repeated" {
  expect read("person ann: Ann")[0].required("in", phrase => phrase.size) fails Mistake {
    line: 1,
    ..,
  }

  expect read("person ann: Ann\n in a\n in b")[0]
    .optional("in", phrase => phrase.size) fails Mistake { line: 3, .. }
}

test "a broken outline is refused" {
  expect refusal("  in staff") == "1: this indented line has no heading above it"
  expect refusal("cancel 2027-01-01").starts_with("1: a line that isn't indented has to begin")
  expect refusal(each("break easter", "break easter:")) == "1: expected 'break NAME: Title'"
  expect refusal("term a: A\nterm a: B") == "2: there's another term called 'a'"
  expect refusal("term a: A\n  at 10:00")
    == "2: 'at' can't go under 'term', which takes: dates, shown"
  expect refusal("term a: A\n  dates") == "2: something has to follow 'dates'"
  expect refusal("term and: A") == "1: 'and' separates names, so it can't be one"
}

test "a name can't reach another folder, or differ from another only by case" {
  name = each("../up", "a/b", "..", "Ann", "two words", "", "a_b")
  expect refusal("person {name}: Ann").starts_with("1: a name has a-z")
}

test "'cancelled' goes under an event alone, and stands by itself" {
  expect refusal("event a: A\n  cancelled") == "accepted"
  expect refusal("event a: A\n  cancelled no") == "2: nothing can follow 'cancelled'"
  expect refusal("event a: A\n  cancel")
    == "2: 'cancel' can't go under 'event', which takes: for, dates, at, place, cancelled"
  expect refusal("audience a: A\n  cancelled")
    == "2: 'cancelled' can't go under 'audience', which takes: nothing"
}
