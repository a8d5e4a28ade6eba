// Writes each reader's files into the output folder.
import io
import system { Path }
import ./grid
import ./ics
import ./plan { Plan, Reader, ReaderKind }
import ./schedule { Schedule }

// Each file is replaced whole, so a web server never hands out half of a feed.
pub fn write_files(out: Path, plan: Plan, schedule: Schedule, now: Moment) {
  claim if succeeds {
    every reader in plan.readers { write_reader(reader: reader) returned _ }
  }

  claim before write_reader(_, _, _, given, _) { identical(given, schedule) }
  claim never uses files except [io.make_folders, write_reader]

  for kind in ReaderKind.all { io.make_folders("{out}/{kind.folder}") }

  for reader in plan.readers { write_reader(out, plan, reader, schedule, now) }
}

fn write_reader(out: Path, plan: Plan, reader: Reader, schedule: Schedule, now: Moment) {
  // Both files are made from this reader's share, and from nobody else's.
  claim before ics.feed(_, shown, _) { shown == schedule.for_reader(reader) }
  claim before grid.page(_, shown, _) { shown == schedule.for_reader(reader) }

  folder: Path = "{out}/{reader.kind.folder}"
  title = "{plan.title}: {reader.title}"
  occurrences = schedule.for_reader(reader)
  io.save("{folder}/{reader.name}.ics", ics.feed(title, occurrences, now))
  io.save("{folder}/{reader.name}.html", grid.page(title, occurrences, schedule.window).text())
}

// Lists the files of readers who are no longer in the plan, which would otherwise go stale unseen.
pub fn leftovers(out: Path, plan: Plan) -> List<Text> {
  current = Set.of(plan.readers.map(reader => (reader.kind, reader.name)))
  var found = List<Text>()
  for kind in ReaderKind.all {
    for file in io.list_names("{out}/{kind.folder}") {
      (name, some("ics" | "html")) = file.cut_last('.') else continue
      if not current.has((kind, name)) { found.push("{kind.folder}/{file}") }
    }
  }

  found
}
