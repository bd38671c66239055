// The words that follow a report's totals.
import server/scenarios { CommandResult, run_command }
import ../main { run_on_canal, with_tool }

const on_pumping = "Pumping also depends on which locks turn, and where the day leaves the water."

test "a report with more turns and more pumping" with scenarios {
  with_tool(() => {
    boats = "--up 08:05 --down 09:30 --up 10:10 --down 11:40"
    expect run_command("report --locks 8 {boats}") == CommandResult {
      stdout: """
                                    By routine   Looking ahead
        Boats through                        4               4
        Fillings and emptyings              37              39
          with no boat aboard                5               7
        Water pumped                    17.9 L          18.2 L
        Average wait                    11 min          17 min
        Longest wait                    19 min          30 min
        Last boat through                13:33           13:36

        Looking ahead cost 0.3 L more.

        """,
    }
  })
}

test "a keeper who made fewer turns isn't just said to have cost water" with scenarios {
  with_tool(() => {
    expect run_command("report --boats 5 --seed 37").stdout
      .ends_with("\n\nLooking ahead made 1 fewer turn, but pumped 2.7 L more.\n{on_pumping}\n")
  })
}

test "a report with fewer turns and more pumping" with scenarios {
  with_tool(() => {
    expect run_command("report --down 08:20 --up 08:40 --up 09:30") == CommandResult {
      stdout: """
                                    By routine   Looking ahead
        Boats through                        3               3
        Fillings and emptyings              18              16
          with no boat aboard                6               4
        Water pumped                    12.1 L          12.2 L
        Average wait                     8 min           8 min
        Longest wait                    10 min          19 min
        Last boat through                10:24           10:22

        Looking ahead made 2 fewer turns, but pumped 0.1 L more.
        Pumping also depends on which locks turn, and where the day leaves the water.

        """,
    }
  })
}

test "a report with as many turns and less pumping" with scenarios {
  with_tool(() => {
    expect run_command("report --down 08:00 --up 08:20 --down 10:35") == CommandResult {
      stdout: """
                                    By routine   Looking ahead
        Boats through                        3               3
        Fillings and emptyings              16              16
          with no boat aboard                4               4
        Water pumped                    12.4 L          12.3 L
        Average wait                     7 min           9 min
        Longest wait                    10 min          19 min
        Last boat through                11:26           11:28

        Looking ahead made as many turns, but pumped 0.1 L less.
        Pumping also depends on which locks turn, and where the day leaves the water.

        """,
    }
  })
}

test "a report with more turns and less pumping" with scenarios {
  with_tool(() => {
    boats = "--up 09:05 --down 10:10 --up 10:55 --down 11:25"
    expect run_command("report --locks 6 {boats}") == CommandResult {
      stdout: """
                                    By routine   Looking ahead
        Boats through                        4               4
        Fillings and emptyings              28              29
          with no boat aboard                4               5
        Water pumped                    17.9 L          17.8 L
        Average wait                    12 min          18 min
        Longest wait                    15 min          33 min
        Last boat through                12:51           13:14

        Looking ahead made 1 more turn, but pumped 0.1 L less.
        Pumping also depends on which locks turn, and where the day leaves the water.

        """,
    }
  })
}

test "both closing lines come before the tables by lock" with scenarios {
  with_tool(() => {
    file = "lock 50 Océan\npond 18\nlock 95 Écluse du Pré Fleuri\npond 5\nlock 45 Laval\n"
    expect run_on_canal(file, "report --down 08:00 --up 08:45") == CommandResult {
      stdout: """
                                    By routine   Looking ahead
        Boats through                        2               2
        Fillings and emptyings               9               8
          with no boat aboard                3               2
        Water pumped                     7.7 L           7.8 L
        Average wait                     9 min          10 min
        Longest wait                    10 min          18 min
        Last boat through                09:40           09:32

        Looking ahead made 1 fewer turn, but pumped 0.1 L more.
        Pumping also depends on which locks turn, and where the day leaves the water.

        Turns at                    By routine   Looking ahead
        Océan                                3               3
        Écluse du Pré Fleuri                 3               3
        Laval                                3               2

        Waiting at                  By routine   Looking ahead
        Océan                            6 min           6 min
        Écluse du Pré Fleuri             3 min           3 min
        Laval                           11 min          11 min

        """,
    }
  })
}
