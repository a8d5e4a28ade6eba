// A place or a title runs to the end of its line, so hours that came after it would be lost in it.
// This spots the usual ways to write them.
import unicode
import ./source { bad_phrase }

// `advice` says where the hours should go instead.
pub table Wording | advice: Str {
  place           | "before 'in', or on a 'from' line of their own"
  title           | "on a 'from' line of their own"
}

// Reads a place or a title from a line that has given no hours.
pub fn read_without_hours(phrase: Str, wording: Wording) -> Text {
  if has_hours(phrase) {
    fail bad_phrase("hours can't follow a {wording.name}: put them {wording.advice}")
  }

  "{phrase}"
}

// Whether the word "at" or "from" comes before a time, even after a bracket or a dash.
fn has_hours(phrase: Str) -> Bool {
  lower = unicode.nfc(phrase).lower_ascii()  // An accent may be written apart from its letter.
  words = unicode.split_where(lower, is_any_space).filter(word => not word.is_empty())
  any at in 1..words.size {
    unicode.split_suffix_where(words[at - 1], unicode.is_letter).1 is "at" | "from"
      and begins_with_time(words[at], words.get(at + 1) else "")
  }
}

// "am" or "pm" may be in the next word.
fn begins_with_time(word: Str, next: Str) -> Bool {
  (digits, rest) = unicode.split_prefix_where(word, char => char.is_digit())
  if digits.is_empty() { return false }

  (letters, _) =
    unicode.split_prefix_where(if rest.is_empty() { next } else { rest }, unicode.is_letter)
  rest.starts_with(":") or rest.bytes is ['.', '0'..='9', ..] or letters is "am" | "pm"
}

// Unicode doesn't count the two spaces of zero width as white space.
fn is_any_space(char: Char) -> Bool { char.is_space() or char is '\u{200b}' | '\u{feff}' }
