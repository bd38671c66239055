import random
import ./canal { Heading }
import ./clock { hour, minute }
import ./day { lengthen_queue }
import ./description
import ./layout { Layout, drawn_layout, file_of, laid_out }
import ./timetable { Arrival, Timetable }
import ./water

test "a hold is captioned and explained" {
  arrivals = [0, 25].map(at => Arrival { due: 8 * hour + at * minute, heading: :up })
  var day = Day.new(Layout.usual(4), 30 * minute, Timetable.new(arrivals))
  day.run_until(8 * hour + 10 * minute)
  lines = still(day, :plain)
  expect lines.starts_with("08:10   Through: 0   Pumped: 0.0 L   Wait: 10 min, at most 10 min\n")
  expect lines.contains(" held ") and lines.contains(" pump off ")
  expect lines.ends_with("Holding lock 4 for a boat due at 08:25 should save 8 turns.")
}

test "a lock's caption follows it through a passage" {
  var day = Day.new(Layout.usual(1), 0, Timetable.new([Arrival { due: 0, heading: :up }]))
  var captions = List<Text>()
  while not day.is_over() {
    day.tick()
    captions.push(activity(day.canal, 0))
  }

  captions.dedup()
  expect captions == ["opening", "boats in", "closing", "filling", "opening", "boats out", ""]
}

test "a refused filling is explained" {
  var day = Day.new(Layout.usual(6), 0, Timetable.at_random(60, 25))
  while remark(day).is_empty() { day.tick() }
  expect remark(day).ends_with("can't fill yet: that would ground boats in the pond above.")
  expect still(day, :plain).contains("low water")
}

test "a refused emptying is explained" {
  var day = Day.new(Layout.usual(8), 10 * minute, Timetable.at_random(166, 382))
  while not remark(day).contains("empty") and not day.is_over() { day.tick() }
  expect remark(day).ends_with("can't empty yet: that would flood the pond below.")
  expect still(day, :plain).contains("high water")
}

test "each pond's depth is given in millimetres" {
  var day = Day.new(Layout.usual(2), 0, Timetable.new([Arrival { due: 0, heading: :up }]))
  day.run_until(9 * minute)

  // Filling lock 2 has taken 7.5 mm off the middle pond.
  expect still(day, :plain).words().list().join(" ").contains("40 mm Lock 1 32 mm Lock 2 40 mm")
}

test "a short pond's depth is shown as a filling draws it far down" {
  var day = Day.new(laid_out(40, [(2, 40)]), 0, Timetable.new([Arrival { due: 0, heading: :up }]))
  day.run_until(7 * minute)
  expect still(day, :plain).words().list().join(" ").contains("40 mm Lock 1 30 mm Lock 2 40 mm")
}

test "a long canal shows each lock once, within 80 columns" {
  text = still(Day.new(Layout.usual(9), 0, Timetable.new([])), :plain)
  expect text.count("Lock ") == 9 and text.lines().all(line => line.char_count() <= 80)
}

type UpToNineLocks = Int where 1 <= it <= 9

test "any moment can be drawn on a screen of any size" (
  lock_count: UpToNineLocks,
  seed: u64,
  size: (u8, u8),
  first_lock: u8,
) {
  layout = each(Layout.usual(lock_count), drawn_layout(lock_count, seed))
  var day = Day.new(layout, 0, Timetable.at_random(200, seed))
  var frame = Frame.new((Int(size.0), Int(size.1) / 4))
  day.run_until(8 * hour)
  expect draw(edit frame, day, first_lock).last_pond() <= lock_count
}

test "the water is drawn level through an open gate on the usual day" {
  var day = Day.new(Layout.usual(4), 30 * minute, Timetable.at_random(40, 1))
  day.run_until(11 * hour + 43 * minute + 2)
  expect day.canal.waterway.chambers[3] is water.Chamber { side: :lower, gate: 6, .. }

  // These columns are in lock 4's chamber and in the bottom pond, clear of the boats.
  for line in still(day, :plain).lines()[16..18] {
    expect line.char_list().get(63) == line.char_list().get(78)
  }
}

test "a gate that's shut isn't said to be closing while its chamber follows the pond down" {
  var day = Day.new(Layout.usual(4), 30 * minute, Timetable.at_random(40, 1))
  day.run_until(12 * hour + 4 * minute)
  expect day.canal.waterway.chambers[1].gate == 0 and not day.canal.waterway.is_level(1)
  expect activity(day.canal, 1) == "leveling"
}

test "a caption that lasts through a tick says what the lock did in it" (
  lock_count: UpToNineLocks,
  boat_count: u8,
  seed: u64,
) {
  var day = Day.new(Layout.usual(lock_count), 0, Timetable.at_random(boat_count, seed))
  day.run_until(7 * hour)
  while day.now < 12 * hour {
    before = copy day.canal
    day.tick()
    for lock, chamber in day.canal.waterway.chambers {
      (was, caption) = (before.waterway.chambers[lock], activity(day.canal, lock))
      if caption != activity(before, lock) { continue }
      expect match caption {
        "opening" => chamber.gate > was.gate
        "closing" => chamber.gate < was.gate
        "boats in" | "boats out" => chamber.gate == wide_open
        "filling" => chamber.side is :upper and chamber.water > was.water
        "emptying" => chamber.side is :lower and chamber.water < was.water
        "leveling" => chamber.gate == 0 and chamber.water != was.water
        "low water" | "high water" => chamber.gate == 0 and chamber.side == was.side
        else => caption == "" and chamber.gate == was.gate
      }
    }
  }
}

// The lines that have the ponds' depths and the locks' names.
fn name_lines(file: Str) -> List<Text> {
  text = still(Day.new(description.parse(file), 0, Timetable.new([])), :plain)
  text.lines()
    .filter(line => line.contains("40 mm"))
    .map(line => Text(line.replace("│", "").trim()))
}

test "names are cut short only where they would overlap" {
  name = "Écluse du Pré Fleuri"
  expect name_lines("lock 50 Océan\npond 18\nlock 95 {name}\npond 5\nlock 45 Laval")
    == ["40 mm    Océan           40 mm Écluse du Pré Fl… 40 mm   Laval    40 mm"]
  expect name_lines("lock 50 {name}")[0].contains(" {name} ")
}

test "on any canal, each lock is named once, and clear of the depths" (seed: u64) {
  name = each("Écluse du Pré Fleuri", "E\u{301}cluse du Pre\u{301} Fleuri", "閘".repeat(20))
  file = file_of(drawn_layout(9, seed), _ => name)
  var count = 0
  for line in name_lines(file) {
    captions = line.split_text("40 mm").list()
    expect captions.first() == "" and captions.last() == ""
    for caption in captions[1..captions.size - 1] {
      expect caption.starts_with(" ") and caption.ends_with(" ")
      expect caption.trim() == name or caption.trim().ends_with("…")
      expect name.starts_with(caption.trim().trim_suffix("…"))
      count += 1
    }
  }

  expect count == 9
}

test "the keeper's remarks have the names in full" {
  layout = description.parse("lock 40 Petite\npond 5\nlock 100 Écluse du Pré Fleuri")
  var day = Day.new(layout, 30 * minute, Timetable.at_random(60, 1)), remarks = Set<Text>()
  while not day.is_over() {
    day.tick()
    remarks.add(remark(day))
  }

  expect remarks.has(
    "Écluse du Pré Fleuri can't fill yet: that would ground boats in the pond above."
  )
  expect remarks.any(text => text.starts_with("Holding Écluse du Pré Fleuri for a boat due at "))
}

test "two long queues in a short pond aren't shown as one number" {
  layout = laid_out(40, [(2, 40), (5, 78), (4, 40)])
  var day = Day.new(layout, 30 * minute, Timetable.at_random(1000, 1))
  day.run_until(59 * hour + 16 * minute)
  expect (day.canal.locks[1].above.moored, day.canal.locks[0].below.moored) == (101, 2)

  var frame = Frame.new((usual_columns, usual_rows + rows_below))
  _ = draw(edit frame, day, 0)
  expect frame.text().contains("×101") and not frame.text().contains("×2101")
}

test "a narrow screen doesn't show the first digits of a count" {
  (columns, expected) = each((21, ""), (22, ""), (23, "150"))
  var day = Day.new(Layout.usual(1), 0, Timetable.new([Arrival { due: 0, heading: :up }; 150]))
  day.tick()

  var frame = Frame.new((columns, usual_rows + rows_below))
  _ = draw(edit frame, day, 0)
  expect (frame.text().cut_text("×").1 else "").cut('\n').0 == expected
}

// A busy moment, with boats passing the gates. Its queues are then lengthened to have any number of
// digits, which a real day would take weeks to do.
fn crowded_day(lock_count: Size, seed: u64) -> Day {
  var rng = random.new(seed)
  layout = if rng.below(2) == 0 {
    drawn_layout(lock_count, seed)
  } else {
    laid_out(40, List.filled_by(lock_count - 1, lock => (2 + lock % 4, 40)))
  }

  var day = Day.new(layout, 0, Timetable.at_random(200, seed))
  day.run_until(8 * hour + rng.below(hour))
  for lock in 0..lock_count {
    for heading in Heading.all {
      lengthen_queue(edit day, lock, heading, u16(rng.below(5 * 10.pow(rng.below(5)))))
    }
  }

  day
}

// The boats that are moored in a pond to go down, and those to go up.
fn queues_in(day: Day, pond: Size) -> [Int; 2] {
  locks = day.canal.locks
  [Int(locks.get(pond)?.above.moored else 0), Int(locks.get(pond - 1)?.below.moored else 0)]
}

// Reads the numbers over a pond as an onlooker would: each is a × and all the digits after it.
fn counts_over(pond: Size, view: Scene, frame: Frame) -> List<Int> {
  var counts = List<Int>()
  for line in frame.text().lines() {
    cells = line.char_list()
    for column, cell in cells {
      // A long count can reach over a gate.
      if cell != '×' or not (view.pond_column(pond) - 1 <= column < view.lock_column(pond)) {
        continue
      }

      var digits = ""
      while cells.get(column + 1 + digits.size) is some(digit) and digit.is_digit() {
        digits.push_char(digit)
      }

      counts.push(digits.to_int() else panic("a × with no number"))
    }
  }

  counts
}

test "on any screen, every count is the size of one queue in its pond" (
  lock_count: UpToNineLocks,
  seed: u64,
  first_lock: u8,
) {
  day = crowded_day(lock_count, seed)
  for columns in 0..=usual_columns {
    var frame = Frame.new((columns, usual_rows + rows_below))
    view = draw(edit frame, day, Int(first_lock) % lock_count)
    var read = 0
    for pond in view.first..=view.last_pond() {
      counts = counts_over(pond, view, frame)
      expect counts.all(count => queues_in(day, pond).has(count))
      read += counts.size
    }

    expect read == frame.text().count("×")
  }
}

test "a long queue is always counted, unless a count that's no smaller leaves it no room" (
  lock_count: UpToNineLocks,
  seed: u64,
  first_lock: u8,
) {
  day = crowded_day(lock_count, seed)
  var frame = Frame.new((usual_columns, usual_rows + rows_below))
  view = draw(edit frame, day, Int(first_lock) % lock_count)
  for pond in view.first..=view.last_pond() {
    // Each queue has half the pond, at two columns a boat.
    width = view.pond_width(pond)
    long = queues_in(day, pond).filter(boats => 4 * boats > width).sorted()
    has_room = long.sum(boats => "×{boats}".char_count()) <= width
    expect counts_over(pond, view, frame).sorted() == long.last_items(if has_room { 2 } else { 1 })
  }
}
