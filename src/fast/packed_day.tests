import ../day { Day }
import ../layout { Layout }

fn expect_plain_summary(lock_count: LockCount, timetable: Timetable) {
  var day = Day.new(Layout.usual(lock_count), 0, timetable)
  day.finish()
  expect by_routine(lock_count, timetable) == day.summary()
}

type FewLocks = Int where 1 <= it <= 9

test "a day by routine comes out as the plain one does" (locks: FewLocks, boats: u8, seed: u64) {
  expect_plain_summary(locks, Timetable.at_random(boats, seed))
}

test "so does one with no boats, or with boats that are shut in stalled locks" {
  expect_plain_summary(4, Timetable.new([]))
  expect_plain_summary(6, Timetable.at_random(60, 25))
  expect_plain_summary(40, Timetable.at_random(100, 1))
}
