// The outline of a plan file: headings such as "series choir: Choir", each with indented details.
import ./source { BadPhrase, Line }

// The keywords that may go under each kind of heading. A phrase has to follow each of `phrased`,
// and nothing may follow one of `bare`.
pub table Kind | phrased: Str              | bare: Str {
  calendar     | ""                        | ""
  audience     | ""                        | ""
  person       | "in"                      | ""
  term         | "dates shown"             | ""
  holiday      | "dates only except shown" | ""
  series       | "for meets at starts ends during place from cancel move also" | ""
  event        | "for dates at place"      | "cancelled"
}

pub data Block { kind: Kind, heading: Line, name: Text, title: Text, details: List<Line> = [] }

const name_characters = ascii_set("abcdefghijklmnopqrstuvwxyz0123456789-.")

// "break" is a reserved word in Stet, so its case has another name.
pub fn Kind.keyword(self) -> Str {
  if self is :holiday { "break" } else { @name }
}

pub spec fn have_distinct_names(blocks: [Block]) -> Bool {
  every i in 0..blocks.size, j in 0..i {
    blocks[i].kind != blocks[j].kind or blocks[i].name != blocks[j].name
  }
}

pub fn read(text: Str) -> List<Block> {
  claim if succeeds {
    have_distinct_names(result) and every block in result { not block.name.has('_') }
  }

  var blocks = List<Block>(), seen = Set<(Kind, Text)>()
  for line in source.lines(text) {
    invariant have_distinct_names(blocks)
    invariant every done in blocks { seen.has((done.kind, done.name)) and not done.name.has('_') }

    if line.is_indented {
      edit block =
        blocks.last() else fail line.mistake("this indented line has no heading above it")
      block.add_detail(line)
      continue
    }

    block = read_heading(line)
    if seen.has((block.kind, block.name)) {
      fail line.mistake("there's another {line.keyword} called '{block.name}'")
    }

    seen.add((block.kind, block.name))
    blocks.push(block)
  }

  blocks
}

fn read_heading(heading: Line) -> Block {
  kind = Kind.all.first_where(each => each.keyword() == heading.keyword) else {
    keywords = Kind.all.map(each => "{each.keyword()}").join(", ")
    fail heading.mistake("a line that isn't indented has to begin with one of: {keywords}")
  }

  (name, title) = heading.rest.cut(':')
  if (title else "").is_blank() {
    fail heading.mistake("expected '{heading.keyword} NAME: Title'")
  }

  if not is_name(name.trim()) {
    fail heading.mistake("a name has a-z, 0-9, '-' and '.', and begins with a letter or a digit")
  }

  if name.trim() == "and" {
    fail heading.mistake("'and' separates names, so it can't be one")
  }

  Block { kind, heading, name: name.trim(), title: (title else "").trim() }
}

// Names become file names and identifiers, so they have one case and nothing that needs escaping.
fn is_name(word: Str) -> Bool {
  word.get(0) is some('a'..='z' | '0'..='9') and word.bytes.all(byte => name_characters.has(byte))
}

fn Block.add_detail(edit self, line: Line) {
  if @kind.phrased.words().has(line.keyword) {
    if line.rest.is_empty() {
      fail line.mistake("something has to follow '{line.keyword}'")
    }
  } else if @kind.bare.words().has(line.keyword) {
    if not line.rest.is_empty() { fail line.mistake("nothing can follow '{line.keyword}'") }
  } else {
    keywords = @kind.phrased.words().list() + @kind.bare.words().list()
    allowed = if keywords.is_empty() { "nothing" } else { keywords.join(", ") }
    fail line.mistake("'{line.keyword}' can't go under '{@kind.keyword()}', which takes: {allowed}")
  }

  @details.push(line)
}

pub fn Block.all(self, keyword: Str) -> List<Line> {
  @details.filter(line => line.keyword == keyword)
}

// The line of a detail that may be given once at most.
fn Block.find(self, keyword: Str) -> Line? {
  var lines = @all(keyword)
  if lines.get(1) is some(second) { fail second.mistake("'{keyword}' is given twice") }
  lines.pop()
}

// The line of a detail that has to be given just once.
pub fn Block.line(self, keyword: Str) -> Line {
  @find(keyword) else fail @heading.mistake("{@kind.keyword()} {@name} has no '{keyword}' line")
}

pub fn Block.optional<T: Owned>(self, keyword: Str, reader: fn(Str) -> T fails BadPhrase) -> T? {
  (try @find(keyword)).read(reader)
}

pub fn Block.required<T: Owned>(self, keyword: Str, reader: fn(Str) -> T fails BadPhrase) -> T {
  @line(keyword).read(reader)
}
