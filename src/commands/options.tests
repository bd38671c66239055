// What the options ask for, and which options and files are refused.
import server/scenarios { run_command }
import ../main { run_on_canal, with_tool }

test "random boats are added to given ones only on request" with scenarios {
  with_tool(() => {
    for (options, count) in [("", "40"), (" --up 10:00", "1"), (" --up 10:00 --boats 2", "3")] {
      expect run_command("report{options}").stdout.words().get(6) == count
    }
  })
}

test "show holds a lock for as many minutes as it's told, and no more" with scenarios {
  (patience, is_held) = each((24, false), (25, true))
  with_tool(() => {
    result = run_command("show 08:00:10 --up 08:00 --up 08:25 --patience {patience}")
    expect result.exit_code == 0 and result.stdout.contains("Holding lock 4") == is_held
  })
}

test "a bad option is refused" with scenarios {
  option = each("--locks 0", "--locks 256", "--boats -1", "--boats 65536", "--up 24:00", "--up x")
  with_tool(() => {
    result = run_command("report {option}")
    expect result.exit_code == 2 and result.stdout == ""
    expect result.stderr.contains(option.cut(' ').0)
  })
}

test "each command refuses a bad depth, and says why" with scenarios {
  command = each("report", "show 12:00", "watch")
  (depth, why) = each(("19", "20 to 40"), ("41", "20 to 40"), ("32.5", "an integer"))
  with_tool(() => {
    result = run_command("{command} --depth {depth}")
    expect result.exit_code == 2 and result.stdout == ""
    expect result.stderr.contains("--depth") and result.stderr.contains(why)
  })
}

test "each command refuses a faulty canal, and says where and why" with scenarios {
  command = each("report", "show 12:00", "watch")
  (file, options, message) = each(
    (
      "# Too short for the lock below it\nlock 40 Petite\n\npond 4\nlock 81 Profonde\n",
      "",
      "line 4: this pond is too short",
    ),
    ("lock 60 Haute\nlock 60 Basse\n", "", "line 2: there has to be a pond"),
    ("# Nothing yet\n", "", "no locks"),
    ("lock 60 Seule\n", " --locks 4", "together with --locks"),
  )

  with_tool(() => {
    result = run_on_canal(file, command + options)
    expect result.exit_code == 2 and result.stdout == "" and result.stderr.contains(message)
  })
}

test "a canal that can't be read is refused" with scenarios {
  with_tool(() => {
    result = run_command("report --canal missing.txt")
    expect result.exit_code == 2 and result.stdout == "" and result.stderr.contains("missing.txt")
  })
}
