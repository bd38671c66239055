import ./canal { Heading, moor }
import ./clock { hour, minute }
import ./figures { Depth }
import ./layout { drawn_layout, laid_out }
import ./logbook { Waits }
import ./plain { PlainCanal }
import ./plain_keeper { Booking, PlainDay }
import ./timetable { Arrival }
import ./water { ample_depth }

pub fn finished(take day: Day) -> Day {
  day.finish()
  day
}

// Plays the day out, or until the canal has run dry.
pub fn boats_stranded(edit day: Day) -> Int {
  day.finish() catch stranding { return stranding.boats }
  0
}

// Each boat's time is in half minutes after `from`, so that a drawn list has boats that meet.
pub fn close_together(boats: [(u8, Heading)], from: Int = 0) -> Timetable {
  Timetable.new(boats.map(((at, heading)) => Arrival { due: from + 3 * Int(at), heading }))
}

// The plain model's day, at midnight, on the same canal and with the same boats.
pub fn plain_day_like(day: Day) -> PlainDay {
  bookings = day.timetable.arrivals.map(boat => Booking {
    due: boat.due,
    is_going_down: boat.heading is :down,
  })

  PlainDay.new(day.canal.waterway.layout.value, bookings)
}

// The logbook doesn't know of these boats, so the day can be drawn but can't go on.
pub fn lengthen_queue(edit day: Day, lock: Size, heading: Heading, boats: u16) {
  moor(edit day.canal, lock, heading, boats)
}

fn routine_day(lock_count: Size, boats: [(Int, Heading)]) -> Day {
  arrivals = boats.map(((due, heading)) => Arrival { due, heading })
  Day.new(Layout.usual(lock_count), 0, Timetable.new(arrivals))
}

test "a day with no boats is over at once" {
  day = finished(routine_day(4, []))
  expect day.now == 0 and day.last_departure is none and day.canal.waterway.pumped == 0
}

test "a lone boat at a lock that's ready only waits for the gate" {
  day = finished(routine_day(1, [(8 * hour, :up)]))
  expect day.logbook.waits() == Waits { total: 6, longest: 6 }
  expect day.boats_through() == 1 and day.canal.idle_turns == 0
}

test "each boat of a group waits a minute longer than the one ahead" {
  day = finished(routine_day(1, [(8 * hour, Heading.up); 3]))
  expect day.logbook.waits() == Waits { total: 6 + 12 + 18, longest: 18 }
}

test "the pump returns what the locks let down" {
  day = finished(routine_day(1, [(8 * hour, :down)]))
  drawn = 24_000 + day.canal.waterway.pumped - Int(day.canal.waterway.ponds[0])
  expect 5000 < drawn < 6000 and day.canal.turns == 2 and day.canal.idle_turns == 1
}

type UpToNineLocks = Int where 1 <= it <= 9

test "every boat gets through, and the locks' turns and waits add up" (
  lock_count: UpToNineLocks,
  patience: u8,
  boat_count: u8,
  seed: u64,
) {
  layout = each(Layout.usual(lock_count), drawn_layout(lock_count, seed))
  var day = Day.new(layout, patience, Timetable.at_random(boat_count, seed))
  while not day.is_over() and day.now < 100 * hour { day.tick() }
  expect day.is_over()
  expect day.logbook.waits_at.sum() == day.logbook.waits().total
  expect day.canal.locks.sum(lock => Int(lock.turns)) == day.canal.turns
  for (heading, out) in [
    (Heading.up, day.canal.out_at_top),
    (Heading.down, day.canal.out_at_bottom),
  ] {
    expect out.moored == day.timetable.arrivals.count(arrival => arrival.heading == heading)
  }
}

// Runs the day, and gives the plain canal the same boats and the same orders. Returns the ticks
// that locks spent stalled for want of water.
fn compare_with_plain(take day: Day) -> Int {
  var plain = PlainCanal.new(day.canal.waterway.layout.value), dry_ticks = 0
  while not day.is_over() {
    for arrival in day.timetable.arrivals {
      if arrival.due == day.now { plain.arrive(arrival.heading is :down) }
    }

    day.tick()
    for n, lock in day.canal.locks {
      if plain.locks[n].job is :idle and lock.stage is not :resting {
        plain.locks[n].job = :take_in
      }

      dry_ticks += Int(day.canal.stall(n) == :would_ground)
    }

    plain.tick()
    expect plain.ponds == day.canal.waterway.ponds.map(pond => Int(pond))
    for n, chamber in day.canal.waterway.chambers {
      expect (plain.locks[n].water, plain.locks[n].gate) == (Int(chamber.water), Int(chamber.gate))
      expect plain.boats.count(boat => boat.place == :aboard(n)) == day.canal.locks[n].aboard
    }
  }

  waits = plain.boats.map(boat => boat.wait)
  expect day.logbook.waits() == Waits { total: waits.sum(), longest: waits.max() else 0 }
  expect day.logbook.waits_at == plain.locks.map(lock => lock.waits)
  expect day.canal.locks.map(lock => Int(lock.turns)) == plain.locks.map(lock => lock.turns)
  expect plain.pumped == day.canal.waterway.pumped and plain.boats.all(boat => boat.place is :gone)
  dry_ticks
}

type FewLocks = Int where 1 <= it <= 4
type Boats = List<(u8, Heading)> where it.size <= 20

test "a day on the usual canal matches the plain canal" (
  lock_count: FewLocks,
  patience: u8,
  boats: Boats,
) {
  timetable = close_together(boats, from: 7 * hour)
  _ = compare_with_plain(Day.new(Layout.usual(lock_count), patience, timetable))
}

test "a day on any canal matches the plain canal" (
  lock_count: FewLocks,
  patience: u8,
  boats: Boats,
  seed: u64,
) {
  _ = compare_with_plain(Day.new(drawn_layout(lock_count, seed), patience, close_together(boats)))
}

test "a busy day, on which locks run short of water, matches the plain canal" {
  expect compare_with_plain(Day.new(Layout.usual(6), 0, Timetable.at_random(60, 25))) > 0
}

test "a day on which a deep lock drains a short pond matches the plain canal" {
  layout = laid_out(40, [(5, 100), (5, 45)])
  expect compare_with_plain(Day.new(layout, 0, Timetable.at_random(30, 1))) > 0
}

test "a dry day matches the plain canal" {
  layout = each(Layout.usual(4), laid_out(40, [(5, 100), (18, 45)])).at_depth(2900)
  expect compare_with_plain(Day.new(layout, each(0, hour), Timetable.at_random(20, 1))) > 0
}

test "under 29 mm no usual lock can fill, which only matters if there's a boat" {
  (lock_count, depth, boat_count) = (each(1, 2, 5), each(2000, 2800, 2900), each(0, 1, 7))
  layout = Layout.usual(lock_count).at_depth(depth)
  var day = Day.new(layout, each(0, hour), Timetable.at_random(boat_count, 1))
  expect boats_stranded(edit day) == if depth < 2900 { boat_count } else { 0 }
}

test "every boat gets through at an ample depth" (
  lock_count: UpToNineLocks,
  patience: u8,
  boat_count: u8,
  seed: u64,
) {
  layout = each(Layout.usual(lock_count), drawn_layout(lock_count, seed))
  timetable = Timetable.at_random(boat_count, seed)
  var day = Day.new(layout.at_depth(ample_depth(layout)), patience, timetable)
  while not day.is_over() and day.now < 1000 * hour { day.tick() }
  expect day.is_over()
}

test "a day is given up just when the plain keeper's never ends" (
  lock_count: FewLocks,
  depth: Depth,
  patience: u8,
  boats: Boats,
  seed: u64,
) {
  layout = drawn_layout(lock_count, seed).at_depth(depth)
  _ = compare_stranding_with_plain(Day.new(layout, patience, close_together(boats.first_items(6))))
}

// The plain keeper never gives up, so it's given ten hours more. Returns the boats that are left.
fn compare_stranding_with_plain(take day: Day) -> Int {
  var plain = plain_day_like(day)
  stranded = boats_stranded(edit day)
  while not plain.is_over() and plain.now < day.now + 10 * hour { plain.tick(day.keeper.patience) }

  expect plain.canal.boats.count(boat => boat.place is not :gone) == stranded
  expect plain.is_over() == day.is_over() and day.is_over() == (stranded == 0)
  expect (plain.turns, plain.last_departure) == (day.canal.turns, day.last_departure)
  stranded
}

// These were found by a search of drawn days.
test "whether an uneven canal runs dry can depend on its keeper" {
  (layout, boats, seed, minutes, expected) = each(
    (laid_out(100, [(5, 95)]).at_depth(3500), 3, 80007, 33, (false, false)),
    (laid_out(56, [(3, 40), (4, 63)]).at_depth(2900), 6, 80368, 47, (true, false)),
    (laid_out(74, [(6, 40)]).at_depth(2900), 4, 80677, 36, (false, true)),
    (laid_out(40, [(10, 100)]).at_depth(2700), 4, 120_028, 2, (true, true)),
  )

  timetable = Timetable.at_random(boats, u64(seed))
  by_routine = compare_stranding_with_plain(Day.new(layout, 0, timetable))
  looking_ahead = compare_stranding_with_plain(Day.new(layout, minutes * minute, timetable))
  expect (by_routine > 0, looking_ahead > 0) == expected
}
