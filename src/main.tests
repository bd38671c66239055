// These tests run the real main on a simulated machine.
import server/scenarios { CommandResult, run_command }

fn with_tool(scene: fn()) { scenarios.run(main, autostart: false, scene) }

test "a report on given boats" with scenarios {
  with_tool(() => {
    expect run_command("report --locks 1 --up 08:00 --down 09:00") == CommandResult {
      stdout: """
        Boats through                        2
        Fillings and emptyings               2
          with no boat aboard                0
        Water pumped                     5.5 L
        Average wait                     1 min
        Longest wait                     1 min
        Last boat through                09:08

        """,
    }
  })
}

test "a day with no boats has no waits" with scenarios {
  with_tool(() => {
    expect run_command("report --boats 0").stdout.words().list().count(word => word == "-") == 3
  })
}

test "random boats are added to given ones only on request" with scenarios {
  with_tool(() => {
    for (options, count) in [("", "40"), (" --up 10:00", "1"), (" --up 10:00 --boats 2", "3")] {
      expect run_command("report{options}").stdout.words().get(2) == count
    }
  })
}

test "a bad option is refused" with scenarios {
  option = each("--locks 0", "--locks 256", "--boats -1", "--boats 65536", "--up 24:00", "--up x")
  with_tool(() => {
    result = run_command("report {option}")
    expect result.exit_code == 2 and result.stdout == ""
    expect result.stderr.contains(option.cut(' ').0)
  })
}
