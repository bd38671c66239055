// How to run the real main on a simulated machine. The tests that do are in commands/, by subject.
import server/scenarios { CommandResult, run_command, write_file }

pub fn with_tool(scene: fn()) { scenarios.run(main, autostart: false, scene) }

pub fn run_on_canal(description: Str, command: Str) -> CommandResult {
  write_file("canal.txt", description)
  run_command("{command} --canal canal.txt")
}

// The right-hand figure in a row of the report.
pub fn looking_ahead_figure(report: Str, label: Str) -> Text {
  row = report.lines().first_where(line => line.starts_with(label)) else panic("no such row")
  row.last_bytes(16).trim()
}
