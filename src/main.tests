// These tests run the real main on a simulated machine.
import random
import extra/tui
import server/scenarios { CommandResult, becomes_true, run_command, start_command, write_file }
import ./layout { drawn_layout }
import ./water { ample_depth }

fn with_tool(scene: fn()) { scenarios.run(main, autostart: false, scene) }

test "a report on given boats" with scenarios {
  with_tool(() => {
    boats = "--down 08:00 --up 08:10 --down 09:00 --down 09:12"
    expect run_command("report --locks 1 {boats}") == CommandResult {
      stdout: """
                                    By routine   Looking ahead
        Boats through                        4               4
        Fillings and emptyings               6               4
          with no boat aboard                2               1
        Water pumped                    16.6 L          11.0 L
        Average wait                     4 min           6 min
        Longest wait                     7 min          12 min
        Last boat through                09:27           09:22

        Looking ahead saved 5.6 L, or 33% of the pumping.

        """,
    }
  })
}

test "a day with no boats has no waits" with scenarios {
  with_tool(() => {
    expect run_command("report --boats 0").stdout.words().list().count(word => word == "-") == 6
  })
}

test "random boats are added to given ones only on request" with scenarios {
  with_tool(() => {
    for (options, count) in [("", "40"), (" --up 10:00", "1"), (" --up 10:00 --boats 2", "3")] {
      expect run_command("report{options}").stdout.words().get(6) == count
    }
  })
}

test "a bad option is refused" with scenarios {
  option = each("--locks 0", "--locks 256", "--boats -1", "--boats 65536", "--up 24:00", "--up x")
  with_tool(() => {
    result = run_command("report {option}")
    expect result.exit_code == 2 and result.stdout == ""
    expect result.stderr.contains(option.cut(' ').0)
  })
}

test "show prints the time that was asked for, even outside the opening hours" with scenarios {
  time = each("00:00", "10:20", "23:59")
  with_tool(() => {
    result = run_command("show {time} --locks 2 --boats 10")
    expect result.exit_code == 0 and result.stdout.starts_with(time)
    expect result.stdout.contains("Lock 2") and not result.stdout.contains("\x1b")
  })
}

test "show holds a lock for as many minutes as it's told, and no more" with scenarios {
  (patience, is_held) = each((24, false), (25, true))
  with_tool(() => {
    result = run_command("show 08:00:10 --up 08:00 --up 08:25 --patience {patience}")
    expect result.exit_code == 0 and result.stdout.contains("Holding lock 4") == is_held
  })
}

// The right-hand figure in a row of the report.
fn looking_ahead(report: Str, label: Str) -> Text {
  row = report.lines().first_where(line => line.starts_with(label)) else panic("no such row")
  row.last_bytes(16).trim()
}

// The top line that `show` should print, once the day in this report is over.
fn last_totals(report: Str) -> Text {
  "23:59   Through: {looking_ahead(report, "Boats through")}"
    + "   Pumped: {looking_ahead(report, "Water pumped")}"
    + "   Wait: {looking_ahead(report, "Average wait")}"
    + ", at most {looking_ahead(report, "Longest wait")}"
}

test "show ends the day with the totals that report gives for the same options" with scenarios {
  options = each("--boats 20", "--locks 3 --boats 12 --seed 7 --patience 45 --down 09:00")
  with_tool(() => {
    text = run_command("report {options}").stdout
    expect run_command("show 23:59 {options}").stdout.lines()[0] == last_totals(text)
  })
}

test "watch runs on a terminal until it's told to stop" with scenarios {
  (key, exit_code) = each(("q", 0), ("\x03", 130))
  with_tool(() => {
    process = start_command("watch", has_terminal: true)
    expect becomes_true(1s, () => process.terminal_output().contains("Lock 1"))
    process.type_text(key)
    expect process.wait_for_exit(1s) == exit_code
  })
}

test "watch says so if there's no terminal" with scenarios {
  with_tool(() => {
    result = run_command("watch")
    expect result.exit_code == 1 and result.stderr.contains("can't use the terminal")
  })
}

fn run_on_canal(description: Str, command: Str) -> CommandResult {
  write_file("canal.txt", description)
  run_command("{command} --canal canal.txt")
}

test "a file of the usual locks and ponds has the usual totals, and two more tables"
    with scenarios {
  with_tool(() => {
    file = "lock 60 Un\npond 6\nlock 60 Deux\npond 6\nlock 60 Trois\npond 6\nlock 60 Quatre\n"
    options = "--up 08:00 --up 08:25"
    expect run_on_canal(file, "report {options}") == CommandResult {
      stdout: """
                                    By routine   Looking ahead
        Boats through                        2               2
        Fillings and emptyings              12               4
          with no boat aboard                4               0
        Water pumped                     8.8 L           3.1 L
        Average wait                     9 min          18 min
        Longest wait                    13 min          30 min
        Last boat through                09:26           09:24

        Looking ahead saved 5.7 L, or 65% of the pumping.

        Turns at                    By routine   Looking ahead
        Un                                   3               1
        Deux                                 3               1
        Trois                                3               1
        Quatre                               3               1

        Waiting at                  By routine   Looking ahead
        Un                               4 min           2 min
        Deux                             3 min           2 min
        Trois                            3 min           2 min
        Quatre                           8 min          28 min

        """,
    }
  })
}

test "a report on a canal of different locks and ponds" with scenarios {
  with_tool(() => {
    file = "# From the summit down\r\nlock 50 Océan\r\npond 18\r\n\r\n  lock  95  Écluse du Pré Fleuri \r\n"
      + "pond 5\r\nlock 45 Laval\r\npond 11\r\nlock 70 Gardouch"
    options = "--down 08:00 --up 08:05 --down 08:10 --down 08:12 --up 08:40"
      + " --down 09:00 --up 09:05 --up 09:06 --up 09:07 --up 09:08 --down 09:45"
    expect run_on_canal(file, "report {options}") == CommandResult {
      stdout: """
                                    By routine   Looking ahead
        Boats through                       11              11
        Fillings and emptyings              47              30
          with no boat aboard               15               6
        Water pumped                    37.8 L          26.3 L
        Average wait                    20 min          16 min
        Longest wait                    40 min          42 min
        Last boat through                11:16           10:57

        Looking ahead saved 11.5 L, or 30% of the pumping.

        Turns at                    By routine   Looking ahead
        Océan                               13               9
        Écluse du Pré Fleuri                10               7
        Laval                               12               6
        Gardouch                            12               8

        Waiting at                  By routine   Looking ahead
        Océan                           56 min          21 min
        Écluse du Pré Fleuri            39 min          53 min
        Laval                           35 min           7 min
        Gardouch                        1 h 29          1 h 38

        """,
    }
  })
}

test "a report on a shallow lock that has to feed a deep one" with scenarios {
  with_tool(() => {
    file = "lock 40 Petite\npond 5\nlock 100 Profonde\n"
    options = "--down 08:00 --down 09:00 --down 10:00 --down 11:00"
    expect run_on_canal(file, "report {options}") == CommandResult {
      stdout: """
                                    By routine   Looking ahead
        Boats through                        4               4
        Fillings and emptyings              18              18
          with no boat aboard               10              10
        Water pumped                    29.0 L          29.0 L
        Average wait                    11 min          11 min
        Longest wait                    17 min          17 min
        Last boat through                11:30           11:30

        Looking ahead made no difference to the pumping.

        Turns at                    By routine   Looking ahead
        Petite                              10              10
        Profonde                             8               8

        Waiting at                  By routine   Looking ahead
        Petite                          24 min          24 min
        Profonde                        20 min          20 min

        """,
    }
  })
}

test "a report on boats that meet in a long pond" with scenarios {
  with_tool(() => {
    file = "lock 60 Amont\npond 24\nlock 60 Aval\n"
    options = "--patience 0 --up 08:00 --down 08:12"
    expect run_on_canal(file, "report {options}") == CommandResult {
      stdout: """
                                    By routine   Looking ahead
        Boats through                        2               2
        Fillings and emptyings               5               5
          with no boat aboard                1               1
        Water pumped                     8.8 L           8.8 L
        Average wait                     4 min           4 min
        Longest wait                     6 min           6 min
        Last boat through                08:55           08:55

        Looking ahead made no difference to the pumping.

        Turns at                    By routine   Looking ahead
        Amont                                3               3
        Aval                                 2               2

        Waiting at                  By routine   Looking ahead
        Amont                            6 min           6 min
        Aval                             1 min           1 min

        """,
    }
  })
}

test "a report on a described canal with no boats" with scenarios {
  with_tool(() => {
    file = "lock 100 Seule\n"
    options = "--boats 0"
    expect run_on_canal(file, "report {options}") == CommandResult {
      stdout: """
                                    By routine   Looking ahead
        Boats through                        0               0
        Fillings and emptyings               0               0
          with no boat aboard                0               0
        Water pumped                     0.0 L           0.0 L
        Average wait                         -               -
        Longest wait                         -               -
        Last boat through                    -               -

        Looking ahead made no difference to the pumping.

        Turns at                    By routine   Looking ahead
        Seule                                0               0

        Waiting at                  By routine   Looking ahead
        Seule                            0 min           0 min

        """,
    }
  })
}

test "a file of the usual locks and ponds gives the totals of --locks" with scenarios {
  (locks, options) = each((1, "--boats 20"), (4, "--seed 3"), (6, "--boats 25 --patience 10"))
  with_tool(() => {
    usual = run_command("report --locks {locks} {options}").stdout
    file = "lock 60 A" + "\npond 6\nlock 60 A".repeat(locks - 1)
    expect run_on_canal(file, "report {options}").stdout.starts_with("{usual}\nTurns at")
  })
}

test "show ends the day with the report's totals on a described canal too" with scenarios {
  with_tool(() => {
    file = "lock 50 A\npond 18\nlock 95 B\npond 5\nlock 45 C"
    text = run_on_canal(file, "report --boats 15").stdout
    expect run_on_canal(file, "show 23:59 --boats 15").stdout.lines()[0] == last_totals(text)
  })
}

test "each command refuses a faulty canal, and says where and why" with scenarios {
  command = each("report", "show 12:00", "watch")
  (file, options, message) = each(
    (
      "# Too short for the lock below it\nlock 40 Petite\n\npond 4\nlock 81 Profonde\n",
      "",
      "line 4: this pond is too short",
    ),
    ("lock 60 Haute\nlock 60 Basse\n", "", "line 2: there has to be a pond"),
    ("# Nothing yet\n", "", "no locks"),
    ("lock 60 Seule\n", " --locks 4", "together with --locks"),
  )

  with_tool(() => {
    result = run_on_canal(file, command + options)
    expect result.exit_code == 2 and result.stdout == "" and result.stderr.contains(message)
  })
}

test "a canal that can't be read is refused" with scenarios {
  with_tool(() => {
    result = run_command("report --canal missing.txt")
    expect result.exit_code == 2 and result.stdout == "" and result.stderr.contains("missing.txt")
  })
}

test "a report at the usual depth" with scenarios {
  with_tool(() => {
    boats = "--up 08:00 --down 08:05 --up 08:25 --down 08:40"
      + " --up 09:00 --up 09:05 --down 09:30 --up 10:15"
    expect run_command("report --depth 40 {boats}") == CommandResult {
      stdout: """
                                    By routine   Looking ahead
        Boats through                        8               8
        Fillings and emptyings              35              27
          with no boat aboard                7               5
        Water pumped                    29.0 L          23.0 L
        Average wait                    13 min          19 min
        Longest wait                    23 min          51 min
        Last boat through                11:07           11:07

        Looking ahead saved 6.0 L, or 21% of the pumping.

        """,
    }
  })
}

test "the same boats in a dry summer, with no tables by lock" with scenarios {
  with_tool(() => {
    boats = "--up 08:00 --down 08:05 --up 08:25 --down 08:40"
      + " --up 09:00 --up 09:05 --down 09:30 --up 10:15"
    expect run_command("report --depth 30 {boats}") == CommandResult {
      stdout: """
                                    By routine   Looking ahead
        Boats through                        8               8
        Fillings and emptyings              46              24
          with no boat aboard               18               3
        Water pumped                    37.6 L          20.9 L
        Average wait                    30 min          23 min
        Longest wait                    46 min          1 h 01
        Last boat through                11:08           11:05

        Looking ahead saved 16.7 L, or 44% of the pumping.

        """,
    }
  })
}

test "a dry report on a longer canal" with scenarios {
  with_tool(() => {
    boats = "--up 08:00 --up 08:45 --down 09:00 --down 09:02 --up 09:30 --down 11:00"
    expect run_command("report --locks 7 --patience 60 --depth 32 {boats}") == CommandResult {
      stdout: """
                                    By routine   Looking ahead
        Boats through                        6               6
        Fillings and emptyings              49              36
          with no boat aboard               14               8
        Water pumped                    23.6 L          18.2 L
        Average wait                    15 min          29 min
        Longest wait                    22 min          51 min
        Last boat through                12:36           12:36

        Looking ahead saved 5.4 L, or 23% of the pumping.

        """,
    }
  })
}

test "a dry report on a shallow lock that has to feed a deep one" with scenarios {
  with_tool(() => {
    file = "lock 40 Petite\npond 5\nlock 100 Profonde\n"
    boats = "--up 08:00 --up 09:00 --down 09:20"
    expect run_on_canal(file, "report --depth 34 {boats}") == CommandResult {
      stdout: """
                                    By routine   Looking ahead
        Boats through                        3               3
        Fillings and emptyings              13              11
          with no boat aboard                7               5
        Water pumped                    20.2 L          18.0 L
        Average wait                    15 min          18 min
        Longest wait                    26 min          34 min
        Last boat through                09:54           09:56

        Looking ahead saved 2.2 L, or 11% of the pumping.

        Turns at                    By routine   Looking ahead
        Petite                               9               7
        Profonde                             4               4

        Waiting at                  By routine   Looking ahead
        Petite                          21 min           2 min
        Profonde                        26 min          50 min

        """,
    }
  })
}

test "shallow locks and long ponds work at a depth that the usual canal can't" with scenarios {
  with_tool(() => {
    file = "lock 40 Océan\npond 24\nlock 45 Laval\npond 20\nlock 40 Gay\n"
    boats = "--down 08:00 --up 08:10 --down 08:20 --up 09:00 --down 09:40"
    expect run_on_canal(file, "report --depth 26 {boats}") == CommandResult {
      stdout: """
                                    By routine   Looking ahead
        Boats through                        5               5
        Fillings and emptyings              21              15
          with no boat aboard                6               3
        Water pumped                    15.8 L          12.0 L
        Average wait                     7 min           7 min
        Longest wait                    10 min          21 min
        Last boat through                10:42           10:42

        Looking ahead saved 3.8 L, or 24% of the pumping.

        Turns at                    By routine   Looking ahead
        Océan                                7               5
        Laval                                6               4
        Gay                                  8               6

        Waiting at                  By routine   Looking ahead
        Océan                           15 min          23 min
        Laval                            8 min           2 min
        Gay                             12 min           9 min

        """,
    }
  })
}

test "each command refuses a bad depth, and says why" with scenarios {
  command = each("report", "show 12:00", "watch")
  (depth, why) = each(("19", "20 to 40"), ("41", "20 to 40"), ("32.5", "an integer"))
  with_tool(() => {
    result = run_command("{command} --depth {depth}")
    expect result.exit_code == 2 and result.stdout == ""
    expect result.stderr.contains("--depth") and result.stderr.contains(why)
  })
}

test "each command refuses a day that's too dry for its boats" with scenarios {
  command = each("report", "show 00:00 --patience 0", "watch --patience 0")
  with_tool(() => {
    expect run_command("{command} --depth 28 --up 08:00 --down 09:00") == CommandResult {
      exit_code: 2,
      stderr: (if command == "report" { "" } else { checking(28) }) + """
        canal: --depth 28 is too shallow for this day, but 29 is always enough on this canal.
        By routine, every lock would be short of water by 08:03, and 2 boats would never get through.

        """,
    }
  })
}

test "any depth will do for a day with no boats, and every pond starts at it" with scenarios {
  with_tool(() => {
    expect run_command("report --boats 0 --depth 20") == run_command("report --boats 0")
    expect run_command("show 12:00 --boats 0 --depth 20").stdout.count("20 mm") == 5
  })
}

test "a command is only refused if a keeper that it shows would strand a boat" with scenarios {
  (file, options, stranded_by) = each(
    (
      "lock 56 A\npond 3\nlock 40 B\npond 4\nlock 63 C",
      "--boats 6 --seed 80368 --patience 47",
      "By routine",
    ),
    ("lock 74 A\npond 6\nlock 40 B", "--boats 4 --seed 80677 --patience 36", "Looking ahead"),
  )

  with_tool(() => {
    result = run_on_canal(file, "report --depth 29 {options}")
    expect result.exit_code == 2 and result.stdout == "" and result.stderr.contains(stranded_by)
    shown = run_on_canal(file, "show 23:59 --depth 29 {options}")
    if stranded_by == "By routine" {
      expect shown.exit_code == 0 and shown.stdout.ends_with("The day's work is done.\n")
    } else {
      expect shown == CommandResult { ..result, stderr: checking(29) + result.stderr }
    }
  })
}

test "at any depth, show and a file of usual locks have the totals of report" with scenarios {
  options = "--boats 15 --depth {each(29, 34, 39)}"
  with_tool(() => {
    text = run_command("report --locks 2 {options}").stdout
    expect run_command("show 23:59 --locks 2 {options}").stdout.lines()[0] == last_totals(text)
    described = run_on_canal("lock 60 A\npond 6\nlock 60 B", "report {options}")
    expect described.stdout.starts_with("{text}\nTurns at")
  })
}

test "watch starts at the depth that it's given" with scenarios {
  with_tool(() => {
    process = start_command("watch --locks 2 --depth 29", has_terminal: true)
    expect becomes_true(1s, () => process.terminal_output().contains("29 mm"))
    process.type_text("q")
    expect process.wait_for_exit(1s) == 0
  })
}

test "show keeps two counts that only touch" with scenarios {
  with_tool(() => {
    file = "lock 40 A\npond 2\nlock 40 B\npond 5\nlock 78 C\npond 4\nlock 40 D\n"
    expect run_on_canal(file, "show 14:13 --boats 1000") == CommandResult {
      stdout: """
        14:13   Through: 81   Pumped: 76.7 L   Wait: 3 h 01, at most 6 h 06

                ×232
        ┌─  |>|>|>|>╫      ╥
        │ ▇▇◥◤◥◤◥◤◥◤╫       ×2×10
        │ ██████████╫▃▃▃▃▃<|<|>|>╫      ╥
        │ ▒▒▒▒▒▒▒▒▒▒▒█████◥◤◥◤◤◥◤╫
        │ ▒▒▒▒▒▒▒▒▒▒▒████████████╫              ×3╥      ╫
        │ ▒▒▒▒▒▒▒▒▒▒▒▒▒▒▒▒▒▒▒▒▒▒▒▒▁|>|>▁|>▁▁▁▁|>|<|▁<|<|▁╫
        │ ▒▒▒▒▒▒▒▒▒▒▒▒▒▒▒▒▒▒▒▒▒▒▒▒█◥◤◥◤█◥◤████◥◤◥◥◤█◥◤◥◤█╫
        │ ▒▒▒▒▒▒▒▒▒▒▒▒▒▒▒▒▒▒▒▒▒▒▒▒▒▒▒▒▒▒▒▒▒▒▒▒▒▒▒▒▒██████╫×3
        │ ▒▒▒▒▒▒▒▒▒▒▒▒▒▒▒▒▒▒▒▒▒▒▒▒▒▒▒▒▒▒▒▒▒▒▒▒▒▒▒▒▒██████╫<|<|▄▄▄▄╫      ╥
        │ ▒▒▒▒▒▒▒▒▒▒▒▒▒▒▒▒▒▒▒▒▒▒▒▒▒▒▒▒▒▒▒▒▒▒▒▒▒▒▒▒▒██████╫◥◤◥◤████╫       ×281
        │ ▒▒▒▒▒▒▒▒▒▒▒▒▒▒▒▒▒▒▒▒▒▒▒▒▒▒▒▒▒▒▒▒▒▒▒▒▒▒▒▒▒██████╫████████╫       <|<|<|<|<|
        │ ▒▒▒▒▒▒▒▒▒▒▒▒▒▒▒▒▒▒▒▒▒▒▒▒▒▒▒▒▒▒▒▒▒▒▒▒▒▒▒▒▒▒▒▒▒▒▒▒▒▒▒▒▒▒▒▒▒███████◥◤◥◤◥◤◥◤◥◤
        │ ▒▒▒▒▒▒▒▒▒▒▒▒▒▒▒▒▒▒▒▒▒▒▒▒▒▒▒▒▒▒▒▒▒▒▒▒▒▒▒▒▒▒▒▒▒▒▒▒▒▒▒▒▒▒▒▒▒█████████████████┐
        │ ▒▒▒▒▒▒▒▒▒▒▒▒▒▒▒▒▒▒▒▒▒▒▒▒▒▒▒▒▒▒▒▒▒▒▒▒▒▒▒▒▒▒▒▒▒▒▒▒▒▒▒▒▒▒▒▒▒▒▒▒▒▒▒▒▒▒▒▒▒▒▒▒▒▒│
        │   38 mm      A    46 mm   B      22 mm     C     49 mm     D      38 mm   │
        │           boats in     boats out        boats out                         │
        └──────────────────────────────── pump off ─────────────────────────────────┘


        """,
    }
  })
}

const try_watch = "Looking ahead, every boat would get through: try watch.\n"
const try_routine = "By routine, every boat would get through: try --patience 0.\n"

test "a report that only routine is too dry for points to watch" with scenarios {
  given = "--down 08:30 --up 08:35 --down 08:50 --down 08:55"
    + " --down 09:30 --down 09:55 --down 10:00 --up 10:50"
  (boats, stranding) = each((Text("--seed 4"), "12:07, and 25 boats"), (given, "11:01, and 1 boat"))
  with_tool(() => {
    file = "lock 50 Haute\npond 12\nlock 60 Basse\n"
    expect run_on_canal(file, "report --depth 25 {boats}") == CommandResult {
      exit_code: 2,
      stderr: "canal: --depth 25 is too shallow for this day, but 27 is always enough on this canal.\n"
        + "By routine, every lock would be short of water by {stranding} would never get through.\n"
        + try_watch,
    }
  })
}

test "a day that only looking ahead is too dry for points to routine" with scenarios {
  command = each("report", "show 09:00", "watch")
  with_tool(() => {
    file = "lock 100 Haute\npond 5\nlock 80 Moyenne\npond 12\nlock 60 Basse\n"
    expect run_on_canal(file, "{command} --seed 4 --depth 30") == CommandResult {
      exit_code: 2,
      stderr: (if command == "report" { "" } else { checking(30) })
        + "canal: --depth 30 is too shallow for this day, but 31 is always enough on this canal.\n"
        + "Looking ahead, every lock would be short of water by 16:10, and 14 boats would never get through.\n"
        + try_routine,
    }
  })
}

fn file_of(layout: Layout) -> Text {
  var file = "lock {layout.lifts[0] / 100} A"
  for n in 1..layout.lifts.size {
    file.add("\npond {layout.lengths[n]}\nlock {layout.lifts[n] / 100} A")
  }

  file
}

fn strands_a_boat(layout: Layout, minutes: Size, timetable: Timetable) -> Bool {
  var day = Day.new(layout, minutes * clock.minute, timetable)
  day.finish() catch _ { return true }
  false
}

// Few days strand a boat with just one keeper, so this draws until it has the kind that's asked
// for. Returns the canal's file and the options, for a day of 12 boats.
fn drawn_dry_day(seed: u64, routine_strands: Bool, thrifty_strands: Bool) -> (Text, Text) {
  var rng = random.new(seed)
  loop {
    day_seed = u64(rng.below(1_000_000))
    canal = drawn_layout(2 + rng.below(2), day_seed)
    layout = canal.at_depth(ample_depth(canal) - 100)
    (minutes, timetable) = (10 + rng.below(60), Timetable.at_random(12, day_seed))
    if strands_a_boat(layout, 0, timetable) == routine_strands
        and strands_a_boat(layout, minutes, timetable) == thrifty_strands {
      options = "--boats 12 --seed {day_seed} --depth {layout.depth / 100} --patience {minutes}"
      return (file_of(layout), options)
    }
  }
}

// What a refusal says after the line on the boats that are stranded.
fn advice_in(result: CommandResult) -> Text {
  expect result.exit_code == 2 and result.stdout == ""
  result.stderr.cut_text("would never get through.\n").1 else panic("no boats were stranded")
}

test "a refusal suggests the other keeper just if that would get every boat through" (seed: u64)
    with scenarios {
  (routine_strands, thrifty_strands, advice) =
    each((true, false, try_watch), (false, true, try_routine), (true, true, ""))
  (file, options) = drawn_dry_day(seed, routine_strands, thrifty_strands)
  with_tool(() => {
    for command in ["report", "show 12:00", "watch"] {
      if thrifty_strands or command == "report" {
        expect advice_in(run_on_canal(file, "{command} {options}")) == advice
      }

      // With no patience, there's no other keeper to suggest.
      if routine_strands {
        expect advice_in(run_on_canal(file, "{command} {options} --patience 0")) == ""
      }
    }

    // `show` plays the day that `watch` would, and is much quicker.
    if advice == try_watch {
      expect run_on_canal(file, "show 12:00 {options}").exit_code == 0
    }

    if advice == try_routine {
      expect run_on_canal(file, "show 12:00 {options} --patience 0").exit_code == 0
      text = run_on_canal(file, "report {options} --patience 0").stdout
      expect looking_ahead(text, "Boats through") == "12"
    }
  })
}

// Plays the day at the fastest pace, and returns the screen once it's over.
fn watch_to_the_end(description: Str, options: Str) -> Text {
  write_file("canal.txt", description)
  process = start_command("watch {options} --canal canal.txt", has_terminal: true)
  process.type_text("++")
  expect becomes_true(60s, () => process.terminal_output().contains("done."))

  var pane = tui.Pane.new(80, 24, 0)
  _ = pane.push(process.terminal_output().bytes)
  process.type_text("q")
  expect process.wait_for_exit(1s) == 0
  pane.frame(0).text()
}

test "watch gets every boat through when a refusal's advice is followed" with scenarios {
  (file, options) = each(
    ("lock 50 A\npond 12\nlock 60 B", "--seed 4 --depth 25"),
    ("lock 100 A\npond 5\nlock 80 B\npond 12\nlock 60 C", "--seed 4 --depth 30 --patience 0"),
  )

  with_tool(() => {
    expect watch_to_the_end(file, options).contains("Through: 40 ")
  })
}

const on_pumping = "Pumping also depends on which locks turn, and where the day leaves the water."

test "a keeper who made fewer turns isn't just said to have cost water" with scenarios {
  with_tool(() => {
    expect run_command("report --boats 5 --seed 37").stdout
      .ends_with("\n\nLooking ahead made 1 fewer turn, but pumped 2.7 L more.\n{on_pumping}\n")
  })
}

test "a report with fewer turns and more pumping" with scenarios {
  with_tool(() => {
    expect run_command("report --down 08:20 --up 08:40 --up 09:30") == CommandResult {
      stdout: """
                                    By routine   Looking ahead
        Boats through                        3               3
        Fillings and emptyings              18              16
          with no boat aboard                6               4
        Water pumped                    12.1 L          12.2 L
        Average wait                     8 min           8 min
        Longest wait                    10 min          19 min
        Last boat through                10:24           10:22

        Looking ahead made 2 fewer turns, but pumped 0.1 L more.
        Pumping also depends on which locks turn, and where the day leaves the water.

        """,
    }
  })
}

test "a report with as many turns and less pumping" with scenarios {
  with_tool(() => {
    expect run_command("report --down 08:00 --up 08:20 --down 10:35") == CommandResult {
      stdout: """
                                    By routine   Looking ahead
        Boats through                        3               3
        Fillings and emptyings              16              16
          with no boat aboard                4               4
        Water pumped                    12.4 L          12.3 L
        Average wait                     7 min           9 min
        Longest wait                    10 min          19 min
        Last boat through                11:26           11:28

        Looking ahead made as many turns, but pumped 0.1 L less.
        Pumping also depends on which locks turn, and where the day leaves the water.

        """,
    }
  })
}

test "both closing lines come before the tables by lock" with scenarios {
  with_tool(() => {
    file = "lock 50 Océan\npond 18\nlock 95 Écluse du Pré Fleuri\npond 5\nlock 45 Laval\n"
    expect run_on_canal(file, "report --down 08:00 --up 08:45") == CommandResult {
      stdout: """
                                    By routine   Looking ahead
        Boats through                        2               2
        Fillings and emptyings               9               8
          with no boat aboard                3               2
        Water pumped                     7.7 L           7.8 L
        Average wait                     9 min          10 min
        Longest wait                    10 min          18 min
        Last boat through                09:40           09:32

        Looking ahead made 1 fewer turn, but pumped 0.1 L more.
        Pumping also depends on which locks turn, and where the day leaves the water.

        Turns at                    By routine   Looking ahead
        Océan                                3               3
        Écluse du Pré Fleuri                 3               3
        Laval                                3               2

        Waiting at                  By routine   Looking ahead
        Océan                            6 min           6 min
        Écluse du Pré Fleuri             3 min           3 min
        Laval                           11 min          11 min

        """,
    }
  })
}

fn checking(depth: Int) -> Text {
  "canal: checking that --depth {depth} is enough. On a long canal, that can take minutes.\n"
}

test "show says that it's checking a doubtful depth, and then prints the picture" with scenarios {
  with_tool(() => {
    file = "lock 50 Haute\npond 12\nlock 60 Basse\n"
    expect run_on_canal(file, "show 12:00 --seed 4 --depth 25") == CommandResult {
      stderr: checking(25),
      stdout: """
        12:00   Through: 15   Pumped: 35.4 L   Wait: 14 min, at most 34 min


        ┌─                ╫      ╥
        │ ▄▄▄▄▄▄▄▄▄▄▄▄▄▄▄▄╫
        │ ████████████████╫
        │ ▒▒▒▒▒▒▒▒▒▒▒▒▒▒▒▒▒                                  ╫      ╥
        │ ▒▒▒▒▒▒▒▒▒▒▒▒▒▒▒▒▒                                  ╫
        │ ▒▒▒▒▒▒▒▒▒▒▒▒▒▒▒▒▒██████████████████████████████████╫
        │ ▒▒▒▒▒▒▒▒▒▒▒▒▒▒▒▒▒▒▒▒▒▒▒▒▒▒▒▒▒▒▒▒▒▒▒▒▒▒▒▒▒▒▒▒▒▒▒▒▒▒▒▒
        │ ▒▒▒▒▒▒▒▒▒▒▒▒▒▒▒▒▒▒▒▒▒▒▒▒▒▒▒▒▒▒▒▒▒▒▒▒▒▒▒▒▒▒▒▒▒▒▒▒▒▒▒▒▄▄▄▄▄▄▄<|▄▄▄▄▄▄▄▄▄▄▄▄▄▄
        │ ▒▒▒▒▒▒▒▒▒▒▒▒▒▒▒▒▒▒▒▒▒▒▒▒▒▒▒▒▒▒▒▒▒▒▒▒▒▒▒▒▒▒▒▒▒▒▒▒▒▒▒▒███████◥◤██████████████┐
        │ ▒▒▒▒▒▒▒▒▒▒▒▒▒▒▒▒▒▒▒▒▒▒▒▒▒▒▒▒▒▒▒▒▒▒▒▒▒▒▒▒▒▒▒▒▒▒▒▒▒▒▒▒▒▒▒▒▒▒▒▒▒▒▒▒▒▒▒▒▒▒▒▒▒▒▒│
        │      29 mm       Haute             20 mm            Basse       29 mm      │
        │                                                      held                  │
        └──────────────────────────────── pump off ──────────────────────────────────┘
        Holding Basse for a boat due at 12:19 should save 8 turns.

        """,
    }
  })
}

type FewLocks = Int where 1 <= it <= 4

test "watch and show say that they're checking just the depths that aren't always enough" (
  lock_count: FewLocks,
  seed: u64,
) with scenarios {
  file = file_of(drawn_layout(lock_count, seed))
  options = "--boats {seed % 3} --seed {seed}"
  with_tool(() => {
    refusal = run_on_canal(file, "report --depth 20").stderr
    enough = refusal.words().filter_map(word => word.to_int())[1]
    for depth in [20, enough - 1, enough, 40] {
      for command in ["show 00:00", "watch", "report"] {
        stderr = run_on_canal(file, "{command} {options} --depth {depth}").stderr
        is_checking = command != "report" and depth < enough
        expect stderr.starts_with(checking(depth)) == is_checking
        expect stderr.count("checking") == Int(is_checking)
      }
    }
  })
}

test "under the depth that's always enough, more water can get a day refused" with scenarios {
  (depth, exit_code) = each((32, 0), (33, 2), (34, 0))
  with_tool(() => {
    file = "lock 100 A\npond 5\nlock 50 B\npond 5\nlock 100 C"
    expect run_on_canal(file, "report --seed 2 --depth {depth}").exit_code == exit_code
  })
}
