// Runs the real main on a simulated machine, for the tests in commands/.
import server/scenarios { CommandResult, read_file, run_command, write_file }
import ./helpers { london, school }

// The machine starts with two files, "school" and "london".
pub fn with_tool(scene: fn()) {
  scenarios.run(main, autostart: false, files: [("school", school), ("london", london)], scene)
}

pub fn build(plan: Str, from: Str = "2027-01-01", to: Str = "2027-12-31") -> CommandResult {
  run_command("build {plan} --clock london --from {from} --to {to} --out site")
}

pub fn written(name: Str) -> Text { read_file("site/{name}") else panic("{name} wasn't written") }

// Leaves out the time of the run.
pub fn feed_lines(name: Str) -> List<Text> {
  written(name)
    .split_text("\r\n")
    .filter(line => not line.starts_with("DTSTAMP:"))
    .map(line => "{line}")
}

// The lines of a feed from its first VEVENT to its last.
pub fn vevent_lines(name: Str) -> List<Text> {
  lines = feed_lines(name)
  lines[5..lines.size - 2].list()
}

// The number of feeds and grids on the whole disk.
pub fn files_written() -> Int {
  scenarios.count_files_containing("BEGIN:VCALENDAR") + scenarios.count_files_containing("<html")
}

// Expects both commands to refuse the plan with this "LINE: MESSAGE", and to write nothing.
pub fn expect_refused(plan: Str, mistake: Str) {
  write_file("plan", plan)
  refused = CommandResult { exit_code: 2, stderr: "plan:{mistake}\n" }
  expect run_command("check plan") == refused
  expect build("plan") == refused
  expect files_written() == 0
}
