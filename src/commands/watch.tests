// `watch` on a terminal, and without one.
import extra/tui
import server/scenarios { becomes_true, run_command, start_command, write_file }
import ../main { with_tool }

// Plays the day at the fastest pace, and returns the screen once it's over.
fn watch_to_the_end(description: Str, options: Str) -> Text {
  write_file("canal.txt", description)
  process = start_command("watch {options} --canal canal.txt", has_terminal: true)
  process.type_text("++")
  expect becomes_true(60s, () => process.terminal_output().contains("done."))

  var pane = tui.Pane.new(80, 24, 0)
  _ = pane.push(process.terminal_output().bytes)
  process.type_text("q")
  expect process.wait_for_exit(1s) == 0
  pane.frame(0).text()
}

test "watch runs on a terminal until it's told to stop" with scenarios {
  (key, exit_code) = each(("q", 0), ("\x03", 130))
  with_tool(() => {
    process = start_command("watch", has_terminal: true)
    expect becomes_true(1s, () => process.terminal_output().contains("Lock 1"))
    process.type_text(key)
    expect process.wait_for_exit(1s) == exit_code
  })
}

test "watch says so if there's no terminal" with scenarios {
  with_tool(() => {
    result = run_command("watch")
    expect result.exit_code == 1 and result.stderr.contains("can't use the terminal")
  })
}

test "watch starts at the depth that it's given" with scenarios {
  with_tool(() => {
    process = start_command("watch --locks 2 --depth 29", has_terminal: true)
    expect becomes_true(1s, () => process.terminal_output().contains("29 mm"))
    process.type_text("q")
    expect process.wait_for_exit(1s) == 0
  })
}

test "watch gets every boat through when a refusal's advice is followed" with scenarios {
  (file, options) = each(
    ("lock 50 A\npond 12\nlock 60 B", "--seed 4 --depth 25"),
    ("lock 100 A\npond 5\nlock 80 B\npond 12\nlock 60 C", "--seed 4 --depth 30 --patience 0"),
  )

  with_tool(() => {
    expect watch_to_the_end(file, options).contains("Through: 40 ")
  })
}
