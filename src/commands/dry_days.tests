// The check of a doubtful depth, which days are refused, and what a refusal advises.
import random
import server/scenarios { CommandResult, run_command }
import ../clock
import ../day { Day, boats_stranded }
import ../layout { drawn_layout, file_of }
import ../main { looking_ahead_figure, run_on_canal, with_tool }
import ../timetable { Timetable }
import ../water { ample_depth }

const try_watch = "Looking ahead, every boat would get through: try watch.\n"
const try_routine = "By routine, every boat would get through: try --patience 0.\n"

type FewLocks = Int where 1 <= it <= 4

fn checking(depth: Int) -> Text {
  "canal: checking that --depth {depth} is enough. On a long canal, that can take minutes.\n"
}

// What a refusal says after the line on the boats that are stranded.
fn advice_in(result: CommandResult) -> Text {
  expect result.exit_code == 2 and result.stdout == ""
  result.stderr.cut_text("would never get through.\n").1 else panic("no boats were stranded")
}

// Few days strand a boat with just one keeper, so this draws until it has the kind that's asked
// for. Returns the canal's file and the options, for a day of 12 boats.
fn drawn_dry_day(seed: u64, routine_strands: Bool, looking_ahead_strands: Bool) -> (Text, Text) {
  var rng = random.new(seed)
  loop {
    day_seed = u64(rng.below(1_000_000))
    canal = drawn_layout(2 + rng.below(2), day_seed)
    layout = canal.at_depth(ample_depth(canal) - 100)
    (minutes, timetable) = (10 + rng.below(60), Timetable.at_random(12, day_seed))
    var routine = Day.new(layout, 0, timetable)
    var looking_ahead = Day.new(layout, minutes * clock.minute, timetable)
    if (boats_stranded(edit routine) > 0) == routine_strands
        and (boats_stranded(edit looking_ahead) > 0) == looking_ahead_strands {
      options = "--boats 12 --seed {day_seed} --depth {layout.depth / 100} --patience {minutes}"
      return (file_of(layout, _ => "A"), options)
    }
  }
}

test "show says that it's checking a doubtful depth, and then prints the picture" with scenarios {
  with_tool(() => {
    file = "lock 50 Haute\npond 12\nlock 60 Basse\n"
    expect run_on_canal(file, "show 12:00 --seed 4 --depth 25") == CommandResult {
      stderr: checking(25),
      stdout: """
        12:00   Through: 15   Pumped: 35.4 L   Wait: 14 min, at most 34 min


        ┌─                ╫      ╥
        │ ▄▄▄▄▄▄▄▄▄▄▄▄▄▄▄▄╫
        │ ████████████████╫
        │ ▒▒▒▒▒▒▒▒▒▒▒▒▒▒▒▒▒                                  ╫      ╥
        │ ▒▒▒▒▒▒▒▒▒▒▒▒▒▒▒▒▒                                  ╫
        │ ▒▒▒▒▒▒▒▒▒▒▒▒▒▒▒▒▒██████████████████████████████████╫
        │ ▒▒▒▒▒▒▒▒▒▒▒▒▒▒▒▒▒▒▒▒▒▒▒▒▒▒▒▒▒▒▒▒▒▒▒▒▒▒▒▒▒▒▒▒▒▒▒▒▒▒▒▒
        │ ▒▒▒▒▒▒▒▒▒▒▒▒▒▒▒▒▒▒▒▒▒▒▒▒▒▒▒▒▒▒▒▒▒▒▒▒▒▒▒▒▒▒▒▒▒▒▒▒▒▒▒▒▄▄▄▄▄▄▄<|▄▄▄▄▄▄▄▄▄▄▄▄▄▄
        │ ▒▒▒▒▒▒▒▒▒▒▒▒▒▒▒▒▒▒▒▒▒▒▒▒▒▒▒▒▒▒▒▒▒▒▒▒▒▒▒▒▒▒▒▒▒▒▒▒▒▒▒▒███████◥◤██████████████┐
        │ ▒▒▒▒▒▒▒▒▒▒▒▒▒▒▒▒▒▒▒▒▒▒▒▒▒▒▒▒▒▒▒▒▒▒▒▒▒▒▒▒▒▒▒▒▒▒▒▒▒▒▒▒▒▒▒▒▒▒▒▒▒▒▒▒▒▒▒▒▒▒▒▒▒▒▒│
        │      29 mm       Haute             20 mm            Basse       29 mm      │
        │                                                      held                  │
        └──────────────────────────────── pump off ──────────────────────────────────┘
        Holding Basse for a boat due at 12:19 should save 8 turns.

        """,
    }
  })
}

test "watch and show say that they're checking just the depths that aren't always enough" (
  lock_count: FewLocks,
  seed: u64,
) with scenarios {
  file = file_of(drawn_layout(lock_count, seed), _ => "A")
  options = "--boats {seed % 3} --seed {seed}"
  with_tool(() => {
    refusal = run_on_canal(file, "report --depth 20").stderr
    enough = refusal.words().filter_map(word => word.to_int())[1]
    for depth in [20, enough - 1, enough, 40] {
      for command in ["show 00:00", "watch", "report"] {
        stderr = run_on_canal(file, "{command} {options} --depth {depth}").stderr
        is_checking = command != "report" and depth < enough
        expect stderr.starts_with(checking(depth)) == is_checking
        expect stderr.count("checking") == Int(is_checking)
      }
    }
  })
}

test "each command refuses a day that's too dry for its boats" with scenarios {
  command = each("report", "show 00:00 --patience 0", "watch --patience 0")
  with_tool(() => {
    expect run_command("{command} --depth 28 --up 08:00 --down 09:00") == CommandResult {
      exit_code: 2,
      stderr: (if command == "report" { "" } else { checking(28) }) + """
        canal: --depth 28 is too shallow for this day, but 29 is always enough on this canal.
        By routine, every lock would be short of water by 08:03, and 2 boats would never get through.

        """,
    }
  })
}

test "any depth will do for a day with no boats, and every pond starts at it" with scenarios {
  with_tool(() => {
    expect run_command("report --boats 0 --depth 20") == run_command("report --boats 0")
    expect run_command("show 12:00 --boats 0 --depth 20").stdout.count("20 mm") == 5
  })
}

test "show checks the least depth even with no boats, and then prints the whole canal"
    with scenarios {
  with_tool(() => {
    expect run_command("show 12:00 --locks 6 --boats 0 --depth 20") == CommandResult {
      stderr: checking(20),
      stdout: """
        12:00   Through: 0   Pumped: 0.0 L   Wait: -, at most -


        ┌─         ╫      ╫
        │          ╫      ╫
        │ █████████╫      ╫
        │ ▒▒▒▒▒▒▒▒▒▒      ╫         ╫      ╫
        │ ▒▒▒▒▒▒▒▒▒▒      ╫         ╫      ╫
        │ ▒▒▒▒▒▒▒▒▒▒██████╫█████████╫      ╫
        │ ▒▒▒▒▒▒▒▒▒▒▒▒▒▒▒▒▒▒▒▒▒▒▒▒▒▒▒      ╫         ╫      ╫
        │ ▒▒▒▒▒▒▒▒▒▒▒▒▒▒▒▒▒▒▒▒▒▒▒▒▒▒▒      ╫         ╫      ╫
        │ ▒▒▒▒▒▒▒▒▒▒▒▒▒▒▒▒▒▒▒▒▒▒▒▒▒▒▒██████╫█████████╫      ╫
        │ ▒▒▒▒▒▒▒▒▒▒▒▒▒▒▒▒▒▒▒▒▒▒▒▒▒▒▒▒▒▒▒▒▒▒▒▒▒▒▒▒▒▒▒▒      ╫         ╫      ╫
        │ ▒▒▒▒▒▒▒▒▒▒▒▒▒▒▒▒▒▒▒▒▒▒▒▒▒▒▒▒▒▒▒▒▒▒▒▒▒▒▒▒▒▒▒▒      ╫         ╫      ╫
        │ ▒▒▒▒▒▒▒▒▒▒▒▒▒▒▒▒▒▒▒▒▒▒▒▒▒▒▒▒▒▒▒▒▒▒▒▒▒▒▒▒▒▒▒▒██████╫█████████╫      ╫
        │ ▒▒▒▒▒▒▒▒▒▒▒▒▒▒▒▒▒▒▒▒▒▒▒▒▒▒▒▒▒▒▒▒▒▒▒▒▒▒▒▒▒▒▒▒▒▒▒▒▒▒▒▒▒▒▒▒▒▒▒▒▒      ╫
        │ ▒▒▒▒▒▒▒▒▒▒▒▒▒▒▒▒▒▒▒▒▒▒▒▒▒▒▒▒▒▒▒▒▒▒▒▒▒▒▒▒▒▒▒▒▒▒▒▒▒▒▒▒▒▒▒▒▒▒▒▒▒      ╫
        │ ▒▒▒▒▒▒▒▒▒▒▒▒▒▒▒▒▒▒▒▒▒▒▒▒▒▒▒▒▒▒▒▒▒▒▒▒▒▒▒▒▒▒▒▒▒▒▒▒▒▒▒▒▒▒▒▒▒▒▒▒▒██████╫█████████
        │ ▒▒▒▒▒▒▒▒▒▒▒▒▒▒▒▒▒▒▒▒▒▒▒▒▒▒▒▒▒▒▒▒▒▒▒▒▒▒▒▒▒▒▒▒▒▒▒▒▒▒▒▒▒▒▒▒▒▒▒▒▒▒▒▒▒▒▒▒▒▒▒▒▒▒▒▒▒
        │   20 mm   Lock 1   20 mm   Lock 2   20 mm   Lock 3   20 mm   Lock 4   20 mm
        │
        └───────────────────────────────── pump off ────────────────────────────────────


                              ╫      ╫
                              ╫      ╫
          ████████████████████╫      ╫
          ▒▒▒▒▒▒▒▒▒▒▒▒▒▒▒▒▒▒▒▒▒      ╫                    ╫      ╫
          ▒▒▒▒▒▒▒▒▒▒▒▒▒▒▒▒▒▒▒▒▒      ╫                    ╫      ╫
          ▒▒▒▒▒▒▒▒▒▒▒▒▒▒▒▒▒▒▒▒▒██████╫████████████████████╫      ╫
          ▒▒▒▒▒▒▒▒▒▒▒▒▒▒▒▒▒▒▒▒▒▒▒▒▒▒▒▒▒▒▒▒▒▒▒▒▒▒▒▒▒▒▒▒▒▒▒▒▒      ╫
          ▒▒▒▒▒▒▒▒▒▒▒▒▒▒▒▒▒▒▒▒▒▒▒▒▒▒▒▒▒▒▒▒▒▒▒▒▒▒▒▒▒▒▒▒▒▒▒▒▒      ╫
          ▒▒▒▒▒▒▒▒▒▒▒▒▒▒▒▒▒▒▒▒▒▒▒▒▒▒▒▒▒▒▒▒▒▒▒▒▒▒▒▒▒▒▒▒▒▒▒▒▒██████╫████████████████████┐
          ▒▒▒▒▒▒▒▒▒▒▒▒▒▒▒▒▒▒▒▒▒▒▒▒▒▒▒▒▒▒▒▒▒▒▒▒▒▒▒▒▒▒▒▒▒▒▒▒▒▒▒▒▒▒▒▒▒▒▒▒▒▒▒▒▒▒▒▒▒▒▒▒▒▒▒▒│
                 20 mm         Lock 5        20 mm         Lock 6        20 mm        │
                                                                                      │
        ────────────────────────────────── pump off ──────────────────────────────────┘
        The day's work is done.

        """,
    }
  })
}

test "a command is only refused if a keeper that it shows would strand a boat" with scenarios {
  (file, options, stranded_by) = each(
    (
      "lock 56 A\npond 3\nlock 40 B\npond 4\nlock 63 C",
      "--boats 6 --seed 80368 --patience 47",
      "By routine",
    ),
    ("lock 74 A\npond 6\nlock 40 B", "--boats 4 --seed 80677 --patience 36", "Looking ahead"),
  )

  with_tool(() => {
    result = run_on_canal(file, "report --depth 29 {options}")
    expect result.exit_code == 2 and result.stdout == "" and result.stderr.contains(stranded_by)
    shown = run_on_canal(file, "show 23:59 --depth 29 {options}")
    if stranded_by == "By routine" {
      expect shown.exit_code == 0 and shown.stdout.ends_with("The day's work is done.\n")
    } else {
      expect shown == CommandResult { ..result, stderr: checking(29) + result.stderr }
    }
  })
}

test "under the depth that's always enough, more water can get a day refused" with scenarios {
  (depth, exit_code) = each((32, 0), (33, 2), (34, 0))
  with_tool(() => {
    file = "lock 100 A\npond 5\nlock 50 B\npond 5\nlock 100 C"
    expect run_on_canal(file, "report --seed 2 --depth {depth}").exit_code == exit_code
  })
}

test "a report that only routine is too dry for points to watch" with scenarios {
  given = "--down 08:30 --up 08:35 --down 08:50 --down 08:55"
    + " --down 09:30 --down 09:55 --down 10:00 --up 10:50"
  (boats, stranding) = each((Text("--seed 4"), "12:07, and 25 boats"), (given, "11:01, and 1 boat"))
  with_tool(() => {
    file = "lock 50 Haute\npond 12\nlock 60 Basse\n"
    expect run_on_canal(file, "report --depth 25 {boats}") == CommandResult {
      exit_code: 2,
      stderr: "canal: --depth 25 is too shallow for this day, but 27 is always enough on this canal.\n"
        + "By routine, every lock would be short of water by {stranding} would never get through.\n"
        + try_watch,
    }
  })
}

test "a day that only looking ahead is too dry for points to routine" with scenarios {
  command = each("report", "show 09:00", "watch")
  with_tool(() => {
    file = "lock 100 Haute\npond 5\nlock 80 Moyenne\npond 12\nlock 60 Basse\n"
    expect run_on_canal(file, "{command} --seed 4 --depth 30") == CommandResult {
      exit_code: 2,
      stderr: (if command == "report" { "" } else { checking(30) })
        + "canal: --depth 30 is too shallow for this day, but 31 is always enough on this canal.\n"
        + "Looking ahead, every lock would be short of water by 16:10, and 14 boats would never get through.\n"
        + try_routine,
    }
  })
}

test "a refusal suggests the other keeper just if that would get every boat through" (seed: u64)
    with scenarios {
  (routine_strands, looking_ahead_strands, advice) =
    each((true, false, try_watch), (false, true, try_routine), (true, true, ""))
  (file, options) = drawn_dry_day(seed, routine_strands, looking_ahead_strands)
  with_tool(() => {
    for command in ["report", "show 12:00", "watch"] {
      if looking_ahead_strands or command == "report" {
        expect advice_in(run_on_canal(file, "{command} {options}")) == advice
      }

      // With no patience, there's no other keeper to suggest.
      if routine_strands {
        expect advice_in(run_on_canal(file, "{command} {options} --patience 0")) == ""
      }
    }

    // `show` plays the day that `watch` would, and is much quicker.
    if advice == try_watch {
      expect run_on_canal(file, "show 12:00 {options}").exit_code == 0
    }

    if advice == try_routine {
      expect run_on_canal(file, "show 12:00 {options} --patience 0").exit_code == 0
      text = run_on_canal(file, "report {options} --patience 0").stdout
      expect looking_ahead_figure(text, "Boats through") == "12"
    }
  })
}
