// An organization's plan: its audiences, its people and its series of meetings.
import ./series { Series }

pub table ReaderKind | folder: Str {
  audience           | "audiences"
  person             | "people"
}

// Whoever a feed is for. An audience is a reader whose only audience is itself.
pub data Reader { kind: ReaderKind, name: Text, title: Text, audiences: List<Text> }

pub data Plan {
  name: Text,  // Part of every identifier, so that no other organization's can be the same.
  title: Text,
  readers: List<Reader>,
  series: List<Series>,
}
