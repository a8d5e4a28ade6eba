// calfeeds: expands a plan of recurring meetings into calendar feeds and printable month grids.
import cli
import io
import time { Date }
import ./clock_table { ClockTable }
import ./dates { Span }
import ./english
import ./plan { Plan }
import ./plan_file
import ./publish
import ./reports
import ./schedule { Schedule, are_occurrences_of }
import ./source { Mistake }

// Expands a plan of recurring meetings into a calendar feed and a month grid for each audience.
data Options { command: Command }

type Command =
  | check(plan: cli.File)  // say when each series and event is, and report lines that look wrong
  | build(plan: cli.File, Build)  // write the feeds and the grids

data Build {
  clock: cli.File,  // the table of clock changes
  from: Date,       // the first date to publish
  to: Date,         // the last date to publish
  out: cli.File,    // the folder to write to
} where from <= to, "--to is before --from"

Options is cli.Cli { command as "COMMAND" }

Build is cli.Cli {
  clock as "--clock FILE", from as "--from DATE", to as "--to DATE", out as "--out FOLDER"
}

// The ways that a run can fail. Each holds the message for the user.
type Failure = bad_input(Text) | write_failed(Text)

// Nothing is ever deleted, and a file is only ever replaced whole.
claim never uses files except [files.read, io.make_folders, io.save]

fn at_line(file: cli.File, mistake: Mistake) -> Text {
  "{file.text()}:{mistake.line}: {mistake.message}"
}

fn read_input<T: Owned>(file: cli.File, reader: fn(Str) -> T fails Mistake) -> T {
  text = io.read_text(file.path()) catch e { fail Failure.bad_input("calfeeds: {e.unquoted()}") }
  reader(text) catch mistake { fail Failure.bad_input(at_line(file, mistake)) }
}

fn print_sentences(plan: Plan) {
  proved require plan.is_well_formed()

  events = plan.entries.filter(entry => entry.kind is :event)
  lines = plan.series.map(series => "{series.title.first}: {english.sentence(series)}\n")
    + events.map(event => "{event.title}: {english.event_sentence(event)}\n")
  io.write_stdout(lines.join("")) catch e { fail Failure.write_failed("calfeeds: {e.unquoted()}") }
}

fn report(file: cli.File, mistakes: [Mistake]) {
  claim every mistake in mistakes {
    any io.print_error(text) returned _ { text == at_line(file, mistake) }
  }

  for mistake in mistakes.sorted_by(each => each.line) { io.print_error(at_line(file, mistake)) }
}

// Whether each unmatched exception, stopped extra meeting, meeting that's listed twice and event in
// a break in the plan that was read has been reported, and if anything has, `exit_code` says so.
spec fn has_reported(exit_code: u8) -> Bool {
  any read_input<Plan>(_, _) returned plan {
    any report(_, mistakes) returned _ {
      (every series in plan.series { reports.tells_of_missing(mistakes, series) })
        and (every series in plan.series { reports.tells_of_doubles(mistakes, series) })
        and reports.tells_of_clashes(mistakes, plan)
        and (mistakes.is_empty() or exit_code == 1)
    }
  }
}

fn check_plan(file: cli.File) -> u8 {
  claim if succeeds { has_reported(result) }

  plan = read_input(file, plan_file.read)
  print_sentences(plan)
  mistakes = reports.of_plan(plan)
  report(file, mistakes)
  if mistakes.is_empty() { 0 } else { 1 }
}

fn build_feeds(file: cli.File, options: Build) -> u8 {
  claim if succeeds { has_reported(result) and publish.write_files returned _ }

  // What's published is all that the plan that was read has from --from to --to, and nothing else.
  claim before publish.write_files(_, plan, schedule, _) {
    (last read_input<Plan>(_, _) returned given and identical(given, plan))
      and last read_input<ClockTable>(_, _) returned clock
      and are_occurrences_of(schedule.occurrences, plan, clock, Span {
        first: options.from,
        last: options.to,
      })
  }

  claim if fails :bad_input(_) { publish.write_files never called }
  claim never uses files except [files.read, publish.write_files]

  plan = read_input(file, plan_file.read)
  clock = read_input(options.clock, ClockTable.read)
  if not (clock.covers.has(options.from) and clock.covers.has(options.to)) {
    covered = "{clock.covers.first} to {clock.covers.last}"
    fail Failure.bad_input("calfeeds: {options.clock.text()} only covers {covered}")
  }

  schedule = Schedule.expand(plan, clock, Span {
    first: options.from,
    last: options.to,
  }) catch mistake {
    fail Failure.bad_input(at_line(file, mistake))
  }

  mistakes = reports.of_plan(plan) + schedule.late_starts
  prove every series in plan.series { reports.tells_of_missing(mistakes, series) }
  report(file, mistakes)

  leftovers = {
    publish.write_files(options.out.path(), plan, schedule, Clock.now())
    publish.leftovers(options.out.path(), plan)
  } catch e {
    fail Failure.write_failed("calfeeds: {e.unquoted()}")
  }

  for name in leftovers {
    io.print_error("calfeeds: {options.out.text()}/{name} is for nobody in the plan")
  }

  if mistakes.is_empty() and leftovers.is_empty() { 0 } else { 1 }
}

fn run(command: Command) -> u8 {
  match command {
    :check(file) => check_plan(file)
    :build(file, options) => build_feeds(file, options)
  }
}

fn main() -> u8 {
  claim every check_plan(_) returned code { result == code }
  claim every build_feeds(_, _) returned code { result == code }

  options = cli.read<Options>("calfeeds") catch e { return cli.report(e) }
  run(options.command) catch failure {
    (code, message) = match failure {
      :bad_input(message) => (u8(2), message)
      :write_failed(message) => (u8(3), message)
    }

    io.print_error(message)
    code
  }
}
