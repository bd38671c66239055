import ./canal { Heading }
import ./clock { hour, minute }
import ./day { Day, Summary, close_together, finished, plain_day_like }
import ./fast/agenda
import ./layout { Layout, drawn_layout }
import ./logbook { Waits }
import ./plain_keeper { PlainHold }
import ./timetable { Timetable }
import ./water { ample_depth }

// Each boat's time is in minutes after 08:00.
fn day_with(patience_minutes: Size, boats: [(Int, Heading)]) -> Day {
  arrivals = boats.map(((at, heading)) => Arrival { due: 8 * hour + at * minute, heading })
  Day.new(Layout.usual(4), patience_minutes * minute, Timetable.new(arrivals))
}

test "a lock is held so that two boats can share it" {
  boats = [(0, Heading.up), (25, Heading.up)]
  expect finished(day_with(0, boats)).canal.turns == 12
  expect finished(day_with(30, boats)).canal.turns == 4

  var day = day_with(30, boats)
  while day.now <= 8 * hour { day.tick() }
  expect day.keeper.holds[3] == Hold { since: 8 * hour, until: 8 * hour + 150, turns_saved: 8 }
}

test "a filling is put off so that it can lift a boat, and its water then lowers another" {
  arrivals = [Arrival { due: 0, heading: :down }, Arrival { due: 10 * minute, heading: :up }]
  expect finished(Day.new(Layout.usual(1), 0, Timetable.new(arrivals))).canal.turns == 3

  day = finished(Day.new(Layout.usual(1), 30 * minute, Timetable.new(arrivals)))
  expect day.canal.turns == 2 and day.canal.idle_turns == 0
}

test "nobody is held for nothing" {
  // A boat alone, a full load, and a second boat that's beyond the keeper's patience.
  for minutes in [List.filled(1, 0), [0, 0, 0, 25], [0, 59]] {
    var day = day_with(30, minutes.map(at => (at, Heading.up)))
    while day.now <= 8 * hour { day.tick() }
    expect day.canal.locks[3].stage is :loading
  }
}

test "a boat that hasn't rung ahead makes no difference" {
  var alone = day_with(200, [(0, :up)]), followed = day_with(200, [(0, :up), (61, :up)])
  while alone.now < 8 * hour + minute {
    alone.tick()
    followed.tick()
    expect alone.canal == followed.canal and alone.keeper == followed.keeper
  }
}

test "looking ahead saves a quarter of the water or more on ordinary days" {
  timetable = Timetable.at_random(40, u64(each(0..10)))
  by_routine = finished(Day.new(Layout.usual(4), 0, timetable))
  looking_ahead = finished(Day.new(Layout.usual(4), 30 * minute, timetable))
  expect 4 * looking_ahead.canal.waterway.pumped <= 3 * by_routine.canal.waterway.pumped
}

type UpToFiveLocks = Int where 1 <= it <= 5
type BoatCount = Int where 0 <= it <= 60

// Once patience is out, a lock may still wait for a boat that's already crossing the pond to it.
test "no lock rests for long while a boat is moored at it" (
  lock_count: UpToFiveLocks,
  patience: u8,
  boat_count: BoatCount,
  seed: u64,
) {
  layout = each(Layout.usual(lock_count), drawn_layout(lock_count, seed))
  var day = Day.new(layout, patience, Timetable.at_random(boat_count, seed))
  var idle_ticks = List.filled(lock_count, 0)
  while not day.is_over() {
    day.tick()
    for index, lock in day.canal.locks {
      is_idle = lock.stage is :resting and lock.above.moored + lock.below.moored > 0
      idle_ticks[index] = if is_idle { idle_ticks[index] + 1 } else { 0 }
      expect idle_ticks[index] <= Int(patience) + 5 * minute + 1
    }
  }
}

// Lock 6 is short of water, so it needs lock 5, which is held. For a minute after 13:45 it doesn't
// count as stalled, since its chamber is following the pond that lock 7 draws down.
test "a lock's patience doesn't start afresh while the same neighbor is waiting for its water" {
  patience = 8 * minute
  var day = Day.new(Layout.usual(9), patience, Timetable.at_random(51, 2154))
  day.run_until(13 * hour + 45 * minute)
  first = day.keeper.holds[4] else panic("lock 5 is held")
  while day.canal.locks[4].stage is :resting {
    expect day.canal.locks[5].stage is :loading
    if day.keeper.holds[4] is some(hold) { expect hold.until <= first.since + patience }
    day.tick()
  }
}

test "on a canal too long to see the end of, putting work off doesn't pass for a saving" {
  set_time_limit(120s)
  timetable = Timetable.at_random(12, 1)
  by_routine = finished(Day.new(Layout.usual(32), 0, timetable))
  looking_ahead = finished(Day.new(Layout.usual(32), 255 * minute, timetable))
  expect looking_ahead.logbook.waits().total <= 3 * by_routine.logbook.waits().total
}

// Expects the real model's keeper to choose as the plain one does, and the fast copy's too if the
// canal is the usual one. Returns the ticks that locks had holds for.
fn compare_with_plain_keeper(layout: Layout, patience: Size, timetable: Timetable) -> Int {
  var day = Day.new(layout, patience, timetable)
  var plain = plain_day_like(day)
  var held_ticks = 0
  while not plain.is_over() {
    expect not day.is_over()
    day.tick()
    plain.tick(patience)
    for n, hold in day.keeper.holds {
      expect plain.holds[n] == hold.map(it => PlainHold {
        since: it.since,
        until: it.until,
        turns_saved: it.turns_saved,
      })

      expect (plain.canal.locks[n].job is :idle) == (day.canal.locks[n].stage is :resting)
      held_ticks += Int(hold is not none)
    }
  }

  waits = plain.canal.boats.map(boat => boat.wait)
  expected = Summary {
    boats_arrived: timetable.arrivals.size,
    boats_through: timetable.arrivals.size,
    turns: plain.turns,
    idle_turns: plain.idle_turns,
    pumped: plain.canal.pumped,
    waits: Waits { total: waits.sum(), longest: waits.max() else 0 },
    last_departure: plain.last_departure,
  }

  expect day.is_over() and day.summary() == expected
  if layout == Layout.usual(layout.lifts.size) {
    expect agenda.both_days(layout.lifts.size, patience, timetable).1 == expected
  }

  held_ticks
}

type FewLocks = Int where 1 <= it <= 3
type FewBoats = List<(u8, Heading)> where it.size <= 6

test "the real and fast keepers choose as the plain one does" (
  lock_count: FewLocks,
  patience: u8,
  boats: FewBoats,
) {
  _ = compare_with_plain_keeper(Layout.usual(lock_count), patience, close_together(boats))
}

test "the real and fast keepers choose as the plain one does on a whole day" {
  set_time_limit(120s)
  (locks, boats, minutes, seed) =
    each((4, 40, 30, 1), (2, 30, 255, 2), (16, 8, 60, 3), (5, 50, 10, 634))
  expect compare_with_plain_keeper(
    Layout.usual(locks),
    minutes * minute,
    Timetable.at_random(boats, u64(seed)),
  ) > 0
}

// These were found by making each slip in the real and fast keepers, and searching for a day that
// it then changed.
test "the real and fast keepers choose as the plain one does on days that hang on a rare rule" {
  set_time_limit(120s)
  (locks, boats, minutes, seed) = each(
    // Locks that are still ahead at a trial's end are charged at just their price.
    (21, 4, 60, 9573),
    (1, 14, 60, 5238),  // The sooner of two choices that cost the same wins.
    (7, 52, 60, 8198),  // A hold is kept while its lock isn't wanted.
    (22, 7, 0, 9822),   // The end locks aren't neighbors while the pump runs.
  )

  _ = compare_with_plain_keeper(
    Layout.usual(locks),
    minutes * minute,
    Timetable.at_random(boats, u64(seed)),
  )
}

test "the real keeper chooses as the plain one does on any canal" (
  lock_count: FewLocks,
  patience: u8,
  boats: FewBoats,
  seed: u64,
) {
  _ = compare_with_plain_keeper(drawn_layout(lock_count, seed), patience, close_together(boats))
}

test "the real keeper chooses as the plain one does on an uneven canal's whole day" {
  set_time_limit(120s)
  (locks, boats, minutes, seed) = each((4, 30, 30, 1), (7, 20, 10, 2), (12, 6, 90, 3))
  (layout, timetable) = (drawn_layout(locks, u64(seed)), Timetable.at_random(boats, u64(seed)))
  expect compare_with_plain_keeper(layout, minutes * minute, timetable) > 0
}

test "the real keeper chooses as the plain one does on a dry day" {
  set_time_limit(120s)
  (locks, boats, minutes, seed) = each((4, 20, 30, 1), (9, 10, 10, 2), (16, 6, 90, 3))
  (layout, timetable) = (Layout.usual(locks).at_depth(2900), Timetable.at_random(boats, u64(seed)))
  expect compare_with_plain_keeper(layout, minutes * minute, timetable) > 0
}

// A lock that's waiting for water still lets boats in, so holding it for them gains nothing.
test "the real keeper chooses as the plain one does when a lock would wait over an hour for water" {
  set_time_limit(120s)
  layout = drawn_layout(5, 26)
  dry = layout.at_depth(ample_depth(layout))
  expect compare_with_plain_keeper(dry, 120 * minute, Timetable.at_random(12, 26)) > 0
}
