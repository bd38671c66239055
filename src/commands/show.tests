// The picture that `show` prints.
import server/scenarios { CommandResult, run_command }
import ../main { run_on_canal, with_tool }

test "show prints the time that was asked for, even outside the opening hours" with scenarios {
  time = each("00:00", "10:20", "23:59")
  with_tool(() => {
    result = run_command("show {time} --locks 2 --boats 10")
    expect result.exit_code == 0 and result.stdout.starts_with(time)
    expect result.stdout.contains("Lock 2") and not result.stdout.contains("\x1b")
  })
}

test "show prints the picture of a lock that's held, and says why it is" with scenarios {
  with_tool(() => {
    expect run_command("show 08:10 --up 08:00 --up 08:25") == CommandResult {
      stdout: """
        08:10   Through: 0   Pumped: 0.0 L   Wait: 10 min, at most 10 min


        ┌─         ╫      ╫
        │ █████████╫      ╫
        │ █████████╫      ╫
        │ ▒▒▒▒▒▒▒▒▒▒      ╫         ╫      ╫
        │ ▒▒▒▒▒▒▒▒▒▒██████╫█████████╫      ╫
        │ ▒▒▒▒▒▒▒▒▒▒██████╫█████████╫      ╫
        │ ▒▒▒▒▒▒▒▒▒▒▒▒▒▒▒▒▒▒▒▒▒▒▒▒▒▒▒      ╫         ╫      ╫
        │ ▒▒▒▒▒▒▒▒▒▒▒▒▒▒▒▒▒▒▒▒▒▒▒▒▒▒▒██████╫█████████╫      ╫
        │ ▒▒▒▒▒▒▒▒▒▒▒▒▒▒▒▒▒▒▒▒▒▒▒▒▒▒▒██████╫█████████╫      ╫
        │ ▒▒▒▒▒▒▒▒▒▒▒▒▒▒▒▒▒▒▒▒▒▒▒▒▒▒▒▒▒▒▒▒▒▒▒▒▒▒▒▒▒▒▒▒      ╫         ╫      ╫
        │ ▒▒▒▒▒▒▒▒▒▒▒▒▒▒▒▒▒▒▒▒▒▒▒▒▒▒▒▒▒▒▒▒▒▒▒▒▒▒▒▒▒▒▒▒██████╫█████████╫      ╫
        │ ▒▒▒▒▒▒▒▒▒▒▒▒▒▒▒▒▒▒▒▒▒▒▒▒▒▒▒▒▒▒▒▒▒▒▒▒▒▒▒▒▒▒▒▒██████╫█████████╫      ╫
        │ ▒▒▒▒▒▒▒▒▒▒▒▒▒▒▒▒▒▒▒▒▒▒▒▒▒▒▒▒▒▒▒▒▒▒▒▒▒▒▒▒▒▒▒▒▒▒▒▒▒▒▒▒▒▒▒▒▒▒▒▒▒      ╫<|
        │ ▒▒▒▒▒▒▒▒▒▒▒▒▒▒▒▒▒▒▒▒▒▒▒▒▒▒▒▒▒▒▒▒▒▒▒▒▒▒▒▒▒▒▒▒▒▒▒▒▒▒▒▒▒▒▒▒▒▒▒▒▒██████╫◥◤███████
        │ ▒▒▒▒▒▒▒▒▒▒▒▒▒▒▒▒▒▒▒▒▒▒▒▒▒▒▒▒▒▒▒▒▒▒▒▒▒▒▒▒▒▒▒▒▒▒▒▒▒▒▒▒▒▒▒▒▒▒▒▒▒██████╫█████████┐
        │ ▒▒▒▒▒▒▒▒▒▒▒▒▒▒▒▒▒▒▒▒▒▒▒▒▒▒▒▒▒▒▒▒▒▒▒▒▒▒▒▒▒▒▒▒▒▒▒▒▒▒▒▒▒▒▒▒▒▒▒▒▒▒▒▒▒▒▒▒▒▒▒▒▒▒▒▒▒│
        │   40 mm   Lock 1   40 mm   Lock 2   40 mm   Lock 3   40 mm   Lock 4   40 mm  │
        │                                                               held           │
        └───────────────────────────────── pump off ───────────────────────────────────┘
        Holding lock 4 for a boat due at 08:25 should save 8 turns.

        """,
    }
  })
}

test "show keeps two counts that only touch" with scenarios {
  with_tool(() => {
    file = "lock 40 A\npond 2\nlock 40 B\npond 5\nlock 78 C\npond 4\nlock 40 D\n"
    expect run_on_canal(file, "show 14:13 --boats 1000") == CommandResult {
      stdout: """
        14:13   Through: 81   Pumped: 76.7 L   Wait: 3 h 01, at most 6 h 06

                ×232
        ┌─  |>|>|>|>╫      ╥
        │ ▇▇◥◤◥◤◥◤◥◤╫       ×2×10
        │ ██████████╫▃▃▃▃▃<|<|>|>╫      ╥
        │ ▒▒▒▒▒▒▒▒▒▒▒█████◥◤◥◤◤◥◤╫
        │ ▒▒▒▒▒▒▒▒▒▒▒████████████╫              ×3╥      ╫
        │ ▒▒▒▒▒▒▒▒▒▒▒▒▒▒▒▒▒▒▒▒▒▒▒▒▁|>|>▁|>▁▁▁▁|>|<|▁<|<|▁╫
        │ ▒▒▒▒▒▒▒▒▒▒▒▒▒▒▒▒▒▒▒▒▒▒▒▒█◥◤◥◤█◥◤████◥◤◥◥◤█◥◤◥◤█╫
        │ ▒▒▒▒▒▒▒▒▒▒▒▒▒▒▒▒▒▒▒▒▒▒▒▒▒▒▒▒▒▒▒▒▒▒▒▒▒▒▒▒▒██████╫×3
        │ ▒▒▒▒▒▒▒▒▒▒▒▒▒▒▒▒▒▒▒▒▒▒▒▒▒▒▒▒▒▒▒▒▒▒▒▒▒▒▒▒▒██████╫<|<|▄▄▄▄╫      ╥
        │ ▒▒▒▒▒▒▒▒▒▒▒▒▒▒▒▒▒▒▒▒▒▒▒▒▒▒▒▒▒▒▒▒▒▒▒▒▒▒▒▒▒██████╫◥◤◥◤████╫       ×281
        │ ▒▒▒▒▒▒▒▒▒▒▒▒▒▒▒▒▒▒▒▒▒▒▒▒▒▒▒▒▒▒▒▒▒▒▒▒▒▒▒▒▒██████╫████████╫       <|<|<|<|<|
        │ ▒▒▒▒▒▒▒▒▒▒▒▒▒▒▒▒▒▒▒▒▒▒▒▒▒▒▒▒▒▒▒▒▒▒▒▒▒▒▒▒▒▒▒▒▒▒▒▒▒▒▒▒▒▒▒▒▒███████◥◤◥◤◥◤◥◤◥◤
        │ ▒▒▒▒▒▒▒▒▒▒▒▒▒▒▒▒▒▒▒▒▒▒▒▒▒▒▒▒▒▒▒▒▒▒▒▒▒▒▒▒▒▒▒▒▒▒▒▒▒▒▒▒▒▒▒▒▒█████████████████┐
        │ ▒▒▒▒▒▒▒▒▒▒▒▒▒▒▒▒▒▒▒▒▒▒▒▒▒▒▒▒▒▒▒▒▒▒▒▒▒▒▒▒▒▒▒▒▒▒▒▒▒▒▒▒▒▒▒▒▒▒▒▒▒▒▒▒▒▒▒▒▒▒▒▒▒▒│
        │   38 mm      A    46 mm   B      22 mm     C     49 mm     D      38 mm   │
        │           boats in     boats out        boats out                         │
        └──────────────────────────────── pump off ─────────────────────────────────┘


        """,
    }
  })
}
