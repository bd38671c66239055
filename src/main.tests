// These tests run the real main on a simulated machine.
import server/scenarios { CommandResult, becomes_true, run_command, start_command }

fn with_tool(scene: fn()) { scenarios.run(main, autostart: false, scene) }

test "a report on given boats" with scenarios {
  with_tool(() => {
    boats = "--down 08:00 --up 08:10 --down 09:00 --down 09:12"
    expect run_command("report --locks 1 {boats}") == CommandResult {
      stdout: """
                                    By routine   Looking ahead
        Boats through                        4               4
        Fillings and emptyings               6               4
          with no boat aboard                2               1
        Water pumped                    16.6 L          11.0 L
        Average wait                     4 min           6 min
        Longest wait                     7 min          12 min
        Last boat through                09:27           09:22

        Looking ahead saved 5.6 L, or 33% of the pumping.

        """,
    }
  })
}

test "a day with no boats has no waits" with scenarios {
  with_tool(() => {
    expect run_command("report --boats 0").stdout.words().list().count(word => word == "-") == 6
  })
}

test "random boats are added to given ones only on request" with scenarios {
  with_tool(() => {
    for (options, count) in [("", "40"), (" --up 10:00", "1"), (" --up 10:00 --boats 2", "3")] {
      expect run_command("report{options}").stdout.words().get(6) == count
    }
  })
}

test "a bad option is refused" with scenarios {
  option = each("--locks 0", "--locks 256", "--boats -1", "--boats 65536", "--up 24:00", "--up x")
  with_tool(() => {
    result = run_command("report {option}")
    expect result.exit_code == 2 and result.stdout == ""
    expect result.stderr.contains(option.cut(' ').0)
  })
}

test "show prints the time that was asked for, even outside the opening hours" with scenarios {
  time = each("00:00", "10:20", "23:59")
  with_tool(() => {
    result = run_command("show {time} --locks 2 --boats 10")
    expect result.exit_code == 0 and result.stdout.starts_with(time)
    expect result.stdout.contains("Lock 2") and not result.stdout.contains("\x1b")
  })
}

test "show holds a lock for as many minutes as it's told, and no more" with scenarios {
  (patience, is_held) = each((24, false), (25, true))
  with_tool(() => {
    result = run_command("show 08:00:10 --up 08:00 --up 08:25 --patience {patience}")
    expect result.exit_code == 0 and result.stdout.contains("Holding lock 4") == is_held
  })
}

// The right-hand figure in a row of the report.
fn looking_ahead(report: Str, label: Str) -> Text {
  row = report.lines().first_where(line => line.starts_with(label)) else panic("no such row")
  row.last_bytes(16).trim()
}

test "show ends the day with the totals that report gives for the same options" with scenarios {
  options = each("--boats 20", "--locks 3 --boats 12 --seed 7 --patience 45 --down 09:00")
  with_tool(() => {
    text = run_command("report {options}").stdout
    expect run_command("show 23:59 {options}").stdout.lines()[0]
      == "23:59   Through: {looking_ahead(text, "Boats through")}"
        + "   Pumped: {looking_ahead(text, "Water pumped")}"
        + "   Wait: {looking_ahead(text, "Average wait")}"
        + ", at most {looking_ahead(text, "Longest wait")}"
  })
}

test "watch runs on a terminal until it's told to stop" with scenarios {
  (key, exit_code) = each(("q", 0), ("\x03", 130))
  with_tool(() => {
    process = start_command("watch", has_terminal: true)
    expect becomes_true(1s, () => process.terminal_output().contains("Lock 1"))
    process.type_text(key)
    expect process.wait_for_exit(1s) == exit_code
  })
}

test "watch says so if there's no terminal" with scenarios {
  with_tool(() => {
    result = run_command("watch")
    expect result.exit_code == 1 and result.stderr.contains("can't use the terminal")
  })
}
