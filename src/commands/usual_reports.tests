// What `report` prints for a canal of the usual locks and ponds.
import server/scenarios { CommandResult, run_command }
import ../main { with_tool }

test "a report on given boats" with scenarios {
  with_tool(() => {
    boats = "--down 08:00 --up 08:10 --down 09:00 --down 09:12"
    expect run_command("report --locks 1 {boats}") == CommandResult {
      stdout: """
                                    By routine   Looking ahead
        Boats through                        4               4
        Fillings and emptyings               6               4
          with no boat aboard                2               1
        Water pumped                    16.6 L          11.0 L
        Average wait                     4 min           6 min
        Longest wait                     7 min          12 min
        Last boat through                09:27           09:22

        Looking ahead saved 5.6 L, or 33% of the pumping.

        """,
    }
  })
}

test "a day with no boats has no waits" with scenarios {
  with_tool(() => {
    expect run_command("report --boats 0").stdout.words().list().count(word => word == "-") == 6
  })
}

test "a report on a day that goes on past midnight" with scenarios {
  with_tool(() => {
    boats = "--up 23:30 --up 23:50 --down 23:59"
    expect run_command("report --locks 2 {boats}") == CommandResult {
      stdout: """
                                    By routine   Looking ahead
        Boats through                        3               3
        Fillings and emptyings               7               4
          with no boat aboard                1               0
        Water pumped                    11.9 L           6.1 L
        Average wait                     3 min          15 min
        Longest wait                     7 min          22 min
        Last boat through          00:21 day 2     00:40 day 2

        Looking ahead saved 5.8 L, or 49% of the pumping.

        """,
    }
  })
}

test "a report on two boats that are a minute too far apart for the keeper's patience"
    with scenarios {
  with_tool(() => {
    expect run_command("report --patience 24 --up 08:00 --up 08:25") == CommandResult {
      stdout: """
                                    By routine   Looking ahead
        Boats through                        2               2
        Fillings and emptyings              12              12
          with no boat aboard                4               4
        Water pumped                     8.8 L           8.8 L
        Average wait                     9 min           9 min
        Longest wait                    13 min          13 min
        Last boat through                09:26           09:26

        Looking ahead made no difference to the pumping.

        """,
    }
  })
}

test "a report at the usual depth" with scenarios {
  with_tool(() => {
    boats = "--up 08:00 --down 08:05 --up 08:25 --down 08:40"
      + " --up 09:00 --up 09:05 --down 09:30 --up 10:15"
    expect run_command("report --depth 40 {boats}") == CommandResult {
      stdout: """
                                    By routine   Looking ahead
        Boats through                        8               8
        Fillings and emptyings              35              27
          with no boat aboard                7               5
        Water pumped                    29.0 L          23.0 L
        Average wait                    13 min          19 min
        Longest wait                    23 min          51 min
        Last boat through                11:07           11:07

        Looking ahead saved 6.0 L, or 21% of the pumping.

        """,
    }
  })
}

test "a report in a dry summer has no tables by lock" with scenarios {
  with_tool(() => {
    boats = "--up 08:00 --down 08:05 --up 08:25 --down 08:40"
      + " --up 09:00 --up 09:05 --down 09:30 --up 10:15"
    expect run_command("report --depth 30 {boats}") == CommandResult {
      stdout: """
                                    By routine   Looking ahead
        Boats through                        8               8
        Fillings and emptyings              46              24
          with no boat aboard               18               3
        Water pumped                    37.6 L          20.9 L
        Average wait                    30 min          23 min
        Longest wait                    46 min          1 h 01
        Last boat through                11:08           11:05

        Looking ahead saved 16.7 L, or 44% of the pumping.

        """,
    }
  })
}

test "a dry report on a longer canal" with scenarios {
  with_tool(() => {
    boats = "--up 08:00 --up 08:45 --down 09:00 --down 09:02 --up 09:30 --down 11:00"
    expect run_command("report --locks 7 --patience 60 --depth 32 {boats}") == CommandResult {
      stdout: """
                                    By routine   Looking ahead
        Boats through                        6               6
        Fillings and emptyings              49              36
          with no boat aboard               14               8
        Water pumped                    23.6 L          18.2 L
        Average wait                    15 min          29 min
        Longest wait                    22 min          51 min
        Last boat through                12:36           12:36

        Looking ahead saved 5.4 L, or 23% of the pumping.

        """,
    }
  })
}
