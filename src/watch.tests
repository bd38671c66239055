import ./layout { Layout, drawn_layout, laid_out }
import ./timetable { Arrival, Timetable }

type Screen { viewing: Viewing, session: ui.Session }

fn Screen.new(layout: Layout) -> Screen {
  timetable = Timetable.new([Arrival { due: 8 * clock.hour, heading: :down }])
  Screen { viewing: Viewing.new(Day.new(layout, 0, timetable)), session: ui.Session.new((80, 24)) }
}

fn Screen.text(edit self) -> Text {
  @session.render((edit provider) => with ui.View = edit provider { @viewing.show() }).text()
}

// Types the keys, lets some frames' worth of time go by, and returns what's then on the screen.
fn Screen.after(edit self, keys: Str, frames: Int) -> Text {
  @session.send_keys(keys)
  for _ in 0..frames {
    _ = @text()
    @session.advance(@viewing.pace.frame_time)
  }

  @text()
}

test "the day runs from just before the first boat, and can be paused and hurried" {
  var screen = Screen.new(Layout.usual(4))
  expect screen.text().starts_with("07:54")
  expect screen.after("", 6).starts_with("07:55")
  expect screen.after(" ", 60).starts_with("07:55")
  expect screen.after(" +++", 2).starts_with("08:01")
  expect screen.after("------", 6).starts_with("08:02")
}

test "the clock stops when the day is over" {
  var screen = Screen.new(Layout.usual(1))
  last = screen.after("++", 20)
  expect last.contains("The day's work is done.") and screen.after("", 5) == last
}

test "four locks fit on a standard screen, and more can be scrolled to" {
  var screen = Screen.new(Layout.usual(6))
  expect screen.text().contains("Lock 1") and screen.text().contains("Lock 4")
  expect screen.after("\x1b[C".repeat(9), 0).contains("Lock 6")
  expect not screen.after("\x1b[D", 0).contains("Lock 6")
}

test "each lock of any canal can be scrolled to, with the pump's pipe in view" (seed: u64) {
  var screen = Screen.new(each(drawn_layout(6, seed), laid_out(100, List.filled(5, (24, 100)))))
  for lock in 1..=6 {
    expect screen.text().contains("Lock {lock}") and screen.text().contains(" pump off ")
    _ = screen.after("\x1b[C", 0)
  }

  expect screen.after("\x1b[D".repeat(5), 0).contains("Lock 1")
}
