// What the input files have in common: numbered lines, and the way that values are written.
import time { Date }
import ./dates { Minute }

// Something that's wrong with a line of an input file.
pub data Mistake { line: Int, message: Text }

// A phrase that can't be understood. `Line.read` turns it into a Mistake.
pub data BadPhrase { message: Text }

pub fn bad_phrase(message: Str) -> BadPhrase { BadPhrase { message } }

pub data Line { number: Int, is_indented: Bool, keyword: Text, rest: Text }

pub fn Line.mistake(self, message: Str) -> Mistake { Mistake { line: @number, message } }

// Runs `reader` on what follows the keyword, and blames this line if that's a bad phrase.
pub fn Line.read<T>(self, reader: fn(Str) -> T fails BadPhrase) -> T {
  reader(@rest) catch bad { fail @mistake(bad.message) }
}

// Every character at which Unicode's line breaking rules (UAX #14) make an editor begin a new line.
spec fn ends_a_line(char: Char) -> Bool { Int(char) is 0x0a..=0x0d | 0x85 | 0x2028 | 0x2029 }

// Returns the lines that aren't blank or comments, with single spaces between their words.
pub fn lines(text: Str) -> List<Line> {
  // What's read as one line, or passed over as one comment, is never shown as two.
  claim if succeeds {
    every raw in text.trim_prefix("\u{feff}").lines(), char in raw.char_list() {
      not ends_a_line(char)
    }
  }

  var found = List<Line>()
  for index, raw in text.trim_prefix("\u{feff}").lines() {
    number = index + 1
    chars = raw.char_list()
    if chars.any(char => char is '\u{2028}' | '\u{2029}') {
      fail Mistake { line: number, message: "this line has a line separator in it" }
    }

    if chars.any(is_control) {
      fail Mistake { line: number, message: "this line has a control character in it" }
    }

    if raw.is_blank() or raw.trim().starts_with("#") { continue }

    spaced = raw.words().list().join(" ")
    (keyword, rest) = first_word(spaced)
    found.push(Line { number, is_indented: raw.trim_start() != raw, keyword, rest })
  }

  found
}

fn is_control(char: Char) -> Bool { char != '\t' and Int(char) is 0..=0x1f | 0x7f..=0x9f }

// Splits a phrase into its first word and the rest, which may be empty.
pub fn first_word(phrase: Str) -> (Str, Str) {
  (word, rest) = phrase.cut(' ')
  (word, rest else "")
}

// Returns the words of a phrase. Commas and "and" only separate them.
pub fn list_words(phrase: Str) -> List<Text> {
  spaced = phrase.replace(",", " ")
  spaced.words().filter(word => word != "and").map(word => "{word}")
}

pub fn read_date(word: Str) -> Date {
  Date.parse(word) else fail bad_phrase("'{word}' isn't a date such as 2027-03-25")
}

pub fn read_minute(word: Str) -> Minute {
  if word.size == 5 and time.TimeOfDay.parse(word) is some(parsed) {
    return parsed.hour * 60 + parsed.minute
  }

  fail bad_phrase("'{word}' isn't a time such as 09:30 or 19:00")
}

expect list_words(" a,b and  c ") == ["a", "b", "c"]
expect read_date("2027-02-29") fails BadPhrase { .. }
expect read_minute("23:59") == 1439

test "a time has just hours and minutes" {
  expect read_minute(each("24:00", "9:30", "09:30:15", "")) fails BadPhrase { .. }
}

test "lines keep their numbers" {
  expect lines("\u{feff}# note\r\n\r\n\tplace  Room\t#4 \r\n")
    == [Line { number: 3, is_indented: true, keyword: "place", rest: "Room #4" }]
  expect lines("a\nb\rc") fails Mistake { line: 2, .. }
}

test "a line separator is refused anywhere in a line, and doesn't begin another" {
  line = each("\u{2028}", "\u{2029}b", "b\u{2028}", "# b\u{2029}c", "b\u{7}\u{2028}")
  expect lines("a\r\n\n{line}\nd") fails Mistake {
    line: 3,
    message: "this line has a line separator in it",
  }
}
