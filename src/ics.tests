expect escape(`a\b;c,d:e`) == `a\\b\;c\,d:e`
expect instant_text(-1) == "19691231T235900Z"
expect instant_text(-719_162 * 1440) == "00010101T000000Z"
expect feed("Empty", [], Moment.epoch()).contains("BEGIN:VTIMEZONE\r\n")

test "a folded line fits in 75 bytes, and unfolds to what it was" {
  line = "x".repeat(each(0..5)) + each("a", "é", "会", "🎵", " ").repeat(each(0, 18, 37, 71, 200))
  var out = ""
  add_line(edit out, line)
  expect out.lines().all(piece => piece.size <= 75)
  expect out.replace("\r\n ", "") == "{line}\r\n"
}
