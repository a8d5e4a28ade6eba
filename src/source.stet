// What the input files have in common: numbered lines, and the way that values are written.
import time { Date }

// A phrase that can't be understood. The code that knows its line turns it into a Mistake.
pub data BadPhrase { message: Text }

pub fn bad_phrase(message: Str) -> BadPhrase { BadPhrase { message } }

// Returns the words of a phrase. Commas and "and" only separate them.
pub fn list_words(phrase: Str) -> List<Text> {
  spaced = phrase.replace(",", " ")
  spaced.words().filter(word => word != "and").map(word => "{word}")
}

pub fn read_date(word: Str) -> Date {
  Date.parse(word) else fail bad_phrase("'{word}' isn't a date such as 2027-03-25")
}

expect list_words(" a,b and  c ") == ["a", "b", "c"]
expect read_date("2027-02-29") fails BadPhrase { .. }
