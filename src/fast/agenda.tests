import ../canal { Heading }
import ../clock { hour, minute }
import ../day { Day }

fn expect_plain_summary(lock_count: LockCount, patience: Size, timetable: Timetable) {
  var day = Day.new(lock_count, patience, timetable)
  day.finish()
  expect looking_ahead(lock_count, patience, timetable) == day.summary()
}

type FewLocks = Int where 1 <= it <= 7
type BoatCount = Int where 0 <= it <= 90

test "a day comes out as the plain one does" (
  locks: FewLocks,
  patience: u8,
  boats: BoatCount,
  seed: u64,
) {
  expect_plain_summary(locks, patience, Timetable.at_random(boats, seed))
}

type Boats = List<(u8, Heading)> where it.size <= 20

test "so does one whose boats come together, soon after midnight" (
  locks: FewLocks,
  patience: u8,
  boats: Boats,
) {
  arrivals = boats.map(((at, heading)) => Arrival { due: Int(at) / 4 * 2 * minute, heading })
  expect_plain_summary(locks, patience, Timetable.new(arrivals))
}

test "so does one on a long canal" {
  set_time_limit(120s)
  expect_plain_summary(34, hour / 2, Timetable.at_random(30, 1))
}
