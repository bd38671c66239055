import random
import ../canal { Heading }
import ../clock { hour, minute }
import ../day { Day, finished }
import ../layout { Layout }

// A test only has one thread, so this takes as many jobs as several cores would, and finishes them
// in a random order.
fn days_out_of_order(
  lock_count: LockCount,
  patience: Size,
  timetable: Timetable,
  seed: u64,
) -> (Summary, Summary) {
  var agenda = Agenda.new(lock_count, patience, timetable.arrivals), jobs = List<Job>()
  var rng = random.new(seed)
  cores = 2 + rng.below(15)
  loop {
    while jobs.size < cores and agenda.next_job() is some(job) { jobs.push(job) }
    if jobs.is_empty() { return agenda.summaries() }
    agenda.record(jobs.swap_remove(rng.below(jobs.size)).run(lock_count, timetable))
  }
}

fn expect_real_days(lock_count: LockCount, patience: Size, timetable: Timetable, seed: u64 = 1) {
  layout = Layout.usual(lock_count)
  expected = (
    finished(Day.new(layout, 0, timetable)).summary(),
    finished(Day.new(layout, patience, timetable)).summary(),
  )

  expect both_days(lock_count, patience, timetable) == expected
  expect days_out_of_order(lock_count, patience, timetable, seed) == expected
}

type FewLocks = Int where 1 <= it <= 7
type BoatCount = Int where 0 <= it <= 90

test "a drawn day comes out as in the real model" (
  locks: FewLocks,
  patience: u8,
  boats: BoatCount,
  seed: u64,
) {
  expect_real_days(locks, patience, Timetable.at_random(boats, seed), seed)
}

type Boats = List<(u8, Heading)> where it.size <= 20

test "a day whose boats come together, soon after midnight, comes out as in the real model" (
  locks: FewLocks,
  patience: u8,
  boats: Boats,
) {
  arrivals = boats.map(((at, heading)) => Arrival { due: Int(at) / 4 * 2 * minute, heading })
  expect_real_days(locks, patience, Timetable.new(arrivals))
}

test "a day on a long canal comes out as in the real model" {
  set_time_limit(120s)
  expect_real_days(34, hour / 2, Timetable.at_random(30, 1))
}

// These were found by leaving each rule out, and searching for a day that it then changed.
test "days that hang on a rare rule come out as in the real model" {
  set_time_limit(120s)
  (locks, boats, minutes, seed) = each(
    (15, 50, 10, 778),   // A hold is kept while its lock isn't wanted.
    (4, 173, 10, 381),   // A lock stalls as it's started, and so makes a later one wanted.
    (8, 166, 10, 382),   // The last lock has nowhere to empty, and needs the first.
    (5, 50, 10, 634),    // The first lock is short of water, and needs the last.
    (9, 16, 30, 4547),   // A forecast isn't used again after a hold is ended early.
    (24, 94, 30, 3295),  // Nor is it after a lock has stalled as it was started.
    (24, 32, 20, 8404),  // Nor is a hold's own trial, if a lock has just stalled.
  )

  expect_real_days(locks, minutes * minute, Timetable.at_random(boats, u64(seed)))
}
