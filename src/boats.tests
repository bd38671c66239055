import ./clock { hour }
import ./day { lengthen_queue }
import ./layout { Layout, laid_out }
import ./timetable { Arrival, Timetable }

// A canal of one lock, `ticks` after some boats have reached its lower gate.
fn drawing(boat_count: Size, ticks: Int) -> List<Text> {
  var day = Day.new(Layout.usual(1), 0, Timetable.new(List.filled(boat_count, Arrival {
    due: 8 * hour,
    heading: :up,
  })))

  day.run_until(8 * hour + ticks)

  var frame = Frame.new((29, 9))
  view = Scene.fit(Layout.usual(1), 0, 29, 9)
  view.draw(edit frame, day.canal.waterway)
  draw(edit frame, view, day)
  frame.text().lines().map(line => Text(line))
}

fn hull_column(lines: [Text]) -> Int? {
  line = try lines.first_where(text => text.contains("◥"))
  line.char_list().find('◥')
}

test "a boat glides right across the picture, and never goes back" {
  var column = 26, ticks = -29
  while hull_column(drawing(1, ticks)) is some(next) {
    expect 0 <= column - next <= 2
    column = next
    ticks += 1
  }

  expect column == 2
}

test "a full chamber, and a queue that's too long to draw" {
  expect drawing(8, 30)[4..8] == [
    "  █████████╫      ╫×5",
    "  ▒▒▒▒▒▒▒▒▒▒<|<|<|╫<|<|",
    "  ▒▒▒▒▒▒▒▒▒▒◥◤◥◤◥◤╫◥◤◥◤█████",
    "  ▒▒▒▒▒▒▒▒▒▒██████╫█████████",
  ]
}

// The counts over a pond of 2, which is five columns wide here.
fn short_pond_counts(down: u16, up: u16) -> Text {
  layout = laid_out(40, [(2, 40)])
  var day = Day.new(layout, 0, Timetable.new([]))
  lengthen_queue(edit day, 1, :down, down)
  lengthen_queue(edit day, 0, :up, up)

  var frame = Frame.new((42, 12))
  view = Scene.fit(layout, 0, 42, 12)
  draw(edit frame, view, day)
  row = view.pond(day.canal.waterway, 1).surface_row() - 2
  frame.text().lines()[row][view.pond_column(1)..].pad_end(5)
}

test short_pond_counts {
  2, 2   => "×2 ×2"
  10, 2  => "×2×10"
  2, 10  => "×10×2"
  101, 2 => " ×101"
  2, 101 => "×101 "
  10, 11 => "×11  "
  10, 10 => "  ×10"
  101, 1 => " ×101"
}

test "three boats that are due together sail in as three" {
  expect drawing(3, -10).join("\n").count("◥◤") == 3
}

type Step = Int where 0 <= it < 8
type Dues = List<Step> where it.size <= 6

// A boat comes into view over the first half of its pond, as it may be in file behind others.
test "where there's room, each boat is in view until it sails away" (dues: Dues, heading: Heading) {
  arrivals = dues.map(at => Arrival { due: usual_crossing + at * at, heading })
  var day = Day.new(Layout.usual(1), 0, Timetable.new(arrivals))
  while not day.is_over() {
    var frame = Frame.new((80, 9))
    draw(edit frame, Scene.fit(Layout.usual(1), 0, 80, 9), day)

    // One may be half hidden by the next.
    hulls = max(frame.text().count("◥"), frame.text().count("◤"))
    gone = Int(day.canal.out_at_top.moored + day.canal.out_at_bottom.moored)
    expect hulls >= arrivals.count(boat => boat.due <= day.now + usual_crossing / 2) - gone
    expect hulls <= arrivals.count(boat => boat.due < day.now + usual_crossing) - gone
    day.tick()
  }
}

test "a boat glides across a pond of any length" {
  layout = laid_out(40, [(each(2, 7, 24), 40)])
  var day = Day.new(layout, 0, Timetable.new([Arrival { due: 0, heading: :down }]))
  view = Scene.fit(layout, 0, 80, 18)
  var columns = List<Int>()
  while day.canal.locks[1].above.moored == 0 {
    day.tick()
    if day.canal.locks[1].above.boat_count() == 0 { continue }
    var frame = Frame.new((80, 18))
    draw(edit frame, view, day)
    columns.push(hull_column(frame.text().lines().map(line => Text(line))) else panic("no boat"))
  }

  expect columns.first() == view.pond_column(1) and columns.last() == view.lock_column(1) - 2
  for n in 1..columns.size { expect 0 <= columns[n] - columns[n - 1] <= 2 }
}
