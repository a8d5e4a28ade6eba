// calfeeds: expands a plan of recurring meetings into calendar feeds and printable month grids.
import cli
import io
import ./english
import ./plan { Plan }
import ./plan_file
import ./source { Mistake }
import ./warnings

// Expands a plan of recurring meetings into a calendar feed and a month grid for each audience.
data Options { command: Command }

type Command =
  | check(plan: cli.File)  // say when each series meets, and report lines that match no meeting

Options is cli.Cli { command as "COMMAND" }

// The ways that a run can fail. Each holds the message for the user.
type Failure = bad_input(Text) | write_failed(Text)

fn at_line(file: cli.File, mistake: Mistake) -> Text {
  "{file.text()}:{mistake.line}: {mistake.message}"
}

fn read_input<T: Owned>(file: cli.File, reader: fn(Str) -> T fails Mistake) -> T {
  text = io.read_text(file.path()) catch e { fail Failure.bad_input("calfeeds: {e.unquoted()}") }
  reader(text) catch mistake { fail Failure.bad_input(at_line(file, mistake)) }
}

fn print_sentences(plan: Plan) {
  lines = plan.series.map(series => "{series.title.first}: {english.sentence(series)}\n")
  io.write_stdout(lines.join("")) catch e { fail Failure.write_failed("calfeeds: {e.unquoted()}") }
}

// Prints the mistakes in the order of their lines, and returns the exit code.
fn report(file: cli.File, mistakes: [Mistake]) -> u8 {
  for mistake in mistakes.sorted_by(each => each.line) { io.print_error(at_line(file, mistake)) }
  if mistakes.is_empty() { 0 } else { 1 }
}

fn check_plan(file: cli.File) -> u8 {
  plan = read_input(file, plan_file.read)
  print_sentences(plan)
  report(file, plan.series.flat_map(warnings.of_series))
}

fn run(command: Command) -> u8 {
  match command {
    :check(file) => check_plan(file)
  }
}

fn main() -> u8 {
  options = cli.read<Options>("calfeeds") catch e { return cli.report(e) }
  run(options.command) catch failure {
    (code, message) = match failure {
      :bad_input(message) => (u8(2), message)
      :write_failed(message) => (u8(3), message)
    }

    io.print_error(message)
    code
  }
}
