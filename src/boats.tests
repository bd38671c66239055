import ./clock { hour }
import ./timetable { Arrival, Timetable }

// A canal of one lock, `ticks` after some boats have reached its lower gate.
fn drawing(boat_count: Size, ticks: Int) -> List<Text> {
  var day =
    Day.new(1, 0, Timetable.new(List.filled(boat_count, Arrival { due: 8 * hour, heading: :up })))
  day.run_until(8 * hour + ticks)

  var frame = Frame.new((29, 9))
  view = Scene.fit(1, 0, 29, 9)
  view.draw(edit frame, day.canal.waterway)
  draw(edit frame, view, day)
  frame.text().lines().map(line => Text(line))
}

fn hull_column(lines: [Text]) -> Int? {
  line = try lines.first_where(text => text.contains("◥"))
  line.char_list().find('◥')
}

test "a boat glides right across the picture, and never goes back" {
  var column = 26, ticks = -29
  while hull_column(drawing(1, ticks)) is some(next) {
    expect 0 <= column - next <= 2
    column = next
    ticks += 1
  }

  expect column == 2
}

test "a full chamber, and a queue that's too long to draw" {
  expect drawing(8, 30)[4..8] == [
    "  █████████╫      ╫×5",
    "  ▒▒▒▒▒▒▒▒▒▒<|<|<|╫<|<|",
    "  ▒▒▒▒▒▒▒▒▒▒◥◤◥◤◥◤╫◥◤◥◤█████",
    "  ▒▒▒▒▒▒▒▒▒▒██████╫█████████",
  ]
}

test "three boats that are due together sail in as three" {
  expect drawing(3, -10).join("\n").count("◥◤") == 3
}
