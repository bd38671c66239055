// What `report` prints for a canal that's described in a file.
import server/scenarios { CommandResult }
import ../main { run_on_canal, with_tool }

test "a file of the usual locks and ponds has the usual totals, and two more tables"
    with scenarios {
  with_tool(() => {
    file = "lock 60 Un\npond 6\nlock 60 Deux\npond 6\nlock 60 Trois\npond 6\nlock 60 Quatre\n"
    options = "--up 08:00 --up 08:25"
    expect run_on_canal(file, "report {options}") == CommandResult {
      stdout: """
                                    By routine   Looking ahead
        Boats through                        2               2
        Fillings and emptyings              12               4
          with no boat aboard                4               0
        Water pumped                     8.8 L           3.1 L
        Average wait                     9 min          18 min
        Longest wait                    13 min          30 min
        Last boat through                09:26           09:24

        Looking ahead saved 5.7 L, or 65% of the pumping.

        Turns at                    By routine   Looking ahead
        Un                                   3               1
        Deux                                 3               1
        Trois                                3               1
        Quatre                               3               1

        Waiting at                  By routine   Looking ahead
        Un                               4 min           2 min
        Deux                             3 min           2 min
        Trois                            3 min           2 min
        Quatre                           8 min          28 min

        """,
    }
  })
}

test "a report on a canal of different locks and ponds" with scenarios {
  with_tool(() => {
    file = "# From the summit down\r\nlock 50 Océan\r\npond 18\r\n\r\n  lock  95  Écluse du Pré Fleuri \r\n"
      + "pond 5\r\nlock 45 Laval\r\npond 11\r\nlock 70 Gardouch"
    options = "--down 08:00 --up 08:05 --down 08:10 --down 08:12 --up 08:40"
      + " --down 09:00 --up 09:05 --up 09:06 --up 09:07 --up 09:08 --down 09:45"
    expect run_on_canal(file, "report {options}") == CommandResult {
      stdout: """
                                    By routine   Looking ahead
        Boats through                       11              11
        Fillings and emptyings              47              30
          with no boat aboard               15               6
        Water pumped                    37.8 L          26.3 L
        Average wait                    20 min          16 min
        Longest wait                    40 min          42 min
        Last boat through                11:16           10:57

        Looking ahead saved 11.5 L, or 30% of the pumping.

        Turns at                    By routine   Looking ahead
        Océan                               13               9
        Écluse du Pré Fleuri                10               7
        Laval                               12               6
        Gardouch                            12               8

        Waiting at                  By routine   Looking ahead
        Océan                           56 min          21 min
        Écluse du Pré Fleuri            39 min          53 min
        Laval                           35 min           7 min
        Gardouch                        1 h 29          1 h 38

        """,
    }
  })
}

test "a report on a shallow lock that has to feed a deep one" with scenarios {
  with_tool(() => {
    file = "lock 40 Petite\npond 5\nlock 100 Profonde\n"
    options = "--down 08:00 --down 09:00 --down 10:00 --down 11:00"
    expect run_on_canal(file, "report {options}") == CommandResult {
      stdout: """
                                    By routine   Looking ahead
        Boats through                        4               4
        Fillings and emptyings              18              18
          with no boat aboard               10              10
        Water pumped                    29.0 L          29.0 L
        Average wait                    11 min          11 min
        Longest wait                    17 min          17 min
        Last boat through                11:30           11:30

        Looking ahead made no difference to the pumping.

        Turns at                    By routine   Looking ahead
        Petite                              10              10
        Profonde                             8               8

        Waiting at                  By routine   Looking ahead
        Petite                          24 min          24 min
        Profonde                        20 min          20 min

        """,
    }
  })
}

test "a report on boats that meet in a long pond" with scenarios {
  with_tool(() => {
    file = "lock 60 Amont\npond 24\nlock 60 Aval\n"
    options = "--patience 0 --up 08:00 --down 08:12"
    expect run_on_canal(file, "report {options}") == CommandResult {
      stdout: """
                                    By routine   Looking ahead
        Boats through                        2               2
        Fillings and emptyings               5               5
          with no boat aboard                1               1
        Water pumped                     8.8 L           8.8 L
        Average wait                     4 min           4 min
        Longest wait                     6 min           6 min
        Last boat through                08:55           08:55

        Looking ahead made no difference to the pumping.

        Turns at                    By routine   Looking ahead
        Amont                                3               3
        Aval                                 2               2

        Waiting at                  By routine   Looking ahead
        Amont                            6 min           6 min
        Aval                             1 min           1 min

        """,
    }
  })
}

test "a report on a described canal with no boats" with scenarios {
  with_tool(() => {
    file = "lock 100 Seule\n"
    options = "--boats 0"
    expect run_on_canal(file, "report {options}") == CommandResult {
      stdout: """
                                    By routine   Looking ahead
        Boats through                        0               0
        Fillings and emptyings               0               0
          with no boat aboard                0               0
        Water pumped                     0.0 L           0.0 L
        Average wait                         -               -
        Longest wait                         -               -
        Last boat through                    -               -

        Looking ahead made no difference to the pumping.

        Turns at                    By routine   Looking ahead
        Seule                                0               0

        Waiting at                  By routine   Looking ahead
        Seule                            0 min           0 min

        """,
    }
  })
}

test "a report on a file with a byte-order mark, tabs and the shortest pond" with scenarios {
  with_tool(() => {
    file = "\u{feff}lock\t40\tPetite\n  # The shortest pond that there can be\n"
      + "\tpond\t2\t\nlock 40 Pont # 2"
    expect run_on_canal(file, "report --down 08:00 --down 08:10 --up 08:20") == CommandResult {
      stdout: """
                                    By routine   Looking ahead
        Boats through                        3               3
        Fillings and emptyings               9               4
          with no boat aboard                3               0
        Water pumped                     9.8 L           4.3 L
        Average wait                     9 min          24 min
        Longest wait                    14 min          39 min
        Last boat through                08:42           08:59

        Looking ahead saved 5.5 L, or 56% of the pumping.

        Turns at                    By routine   Looking ahead
        Petite                               5               2
        Pont # 2                             4               2

        Waiting at                  By routine   Looking ahead
        Petite                          15 min          1 h 11
        Pont # 2                        12 min           1 min

        """,
    }
  })
}

test "a dry report on a shallow lock that has to feed a deep one" with scenarios {
  with_tool(() => {
    file = "lock 40 Petite\npond 5\nlock 100 Profonde\n"
    boats = "--up 08:00 --up 09:00 --down 09:20"
    expect run_on_canal(file, "report --depth 34 {boats}") == CommandResult {
      stdout: """
                                    By routine   Looking ahead
        Boats through                        3               3
        Fillings and emptyings              13              11
          with no boat aboard                7               5
        Water pumped                    20.2 L          18.0 L
        Average wait                    15 min          18 min
        Longest wait                    26 min          34 min
        Last boat through                09:54           09:56

        Looking ahead saved 2.2 L, or 11% of the pumping.

        Turns at                    By routine   Looking ahead
        Petite                               9               7
        Profonde                             4               4

        Waiting at                  By routine   Looking ahead
        Petite                          21 min           2 min
        Profonde                        26 min          50 min

        """,
    }
  })
}

test "shallow locks and long ponds work at a depth that the usual canal can't" with scenarios {
  with_tool(() => {
    file = "lock 40 Océan\npond 24\nlock 45 Laval\npond 20\nlock 40 Gay\n"
    boats = "--down 08:00 --up 08:10 --down 08:20 --up 09:00 --down 09:40"
    expect run_on_canal(file, "report --depth 26 {boats}") == CommandResult {
      stdout: """
                                    By routine   Looking ahead
        Boats through                        5               5
        Fillings and emptyings              21              15
          with no boat aboard                6               3
        Water pumped                    15.8 L          12.0 L
        Average wait                     7 min           7 min
        Longest wait                    10 min          21 min
        Last boat through                10:42           10:42

        Looking ahead saved 3.8 L, or 24% of the pumping.

        Turns at                    By routine   Looking ahead
        Océan                                7               5
        Laval                                6               4
        Gay                                  8               6

        Waiting at                  By routine   Looking ahead
        Océan                           15 min          23 min
        Laval                            8 min           2 min
        Gay                             12 min           9 min

        """,
    }
  })
}
