// The same day has the same totals, whichever command or options ask for it.
import server/scenarios { run_command }
import ../main { looking_ahead_figure, run_on_canal, with_tool }

// The top line that `show` should print, once the day in this report is over.
fn last_totals(report: Str) -> Text {
  "23:59   Through: {looking_ahead_figure(report, "Boats through")}"
    + "   Pumped: {looking_ahead_figure(report, "Water pumped")}"
    + "   Wait: {looking_ahead_figure(report, "Average wait")}"
    + ", at most {looking_ahead_figure(report, "Longest wait")}"
}

test "show ends the day with the totals that report gives for the same options" with scenarios {
  options = each("--boats 20", "--locks 3 --boats 12 --seed 7 --patience 45 --down 09:00")
  with_tool(() => {
    text = run_command("report {options}").stdout
    expect run_command("show 23:59 {options}").stdout.lines()[0] == last_totals(text)
  })
}

test "show ends the day with the report's totals on a described canal" with scenarios {
  with_tool(() => {
    file = "lock 50 A\npond 18\nlock 95 B\npond 5\nlock 45 C"
    text = run_on_canal(file, "report --boats 15").stdout
    expect run_on_canal(file, "show 23:59 --boats 15").stdout.lines()[0] == last_totals(text)
  })
}

test "a file of the usual locks and ponds gives the totals of --locks" with scenarios {
  (locks, options) = each((1, "--boats 20"), (4, "--seed 3"), (6, "--boats 25 --patience 10"))
  with_tool(() => {
    usual = run_command("report --locks {locks} {options}").stdout
    file = "lock 60 A" + "\npond 6\nlock 60 A".repeat(locks - 1)
    expect run_on_canal(file, "report {options}").stdout.starts_with("{usual}\nTurns at")
  })
}

test "at any depth, show and a file of usual locks have the totals of report" with scenarios {
  options = "--boats 15 --depth {each(29, 34, 39)}"
  with_tool(() => {
    text = run_command("report --locks 2 {options}").stdout
    expect run_command("show 23:59 --locks 2 {options}").stdout.lines()[0] == last_totals(text)
    described = run_on_canal("lock 60 A\npond 6\nlock 60 B", "report {options}")
    expect described.stdout.starts_with("{text}\nTurns at")
  })
}
