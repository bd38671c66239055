import ../day { Day, finished }
import ../layout { Layout }

type FewLocks = Int where 1 <= it <= 9

test "a day by routine comes out as in the real model" (locks: FewLocks, boats: u8, seed: u64) {
  timetable = Timetable.at_random(boats, seed)
  day = finished(Day.new(Layout.usual(locks), 0, timetable))
  expect by_routine(locks, timetable) == day.summary()
}

test "a day by routine with no boats, or with some in stalled locks, comes out as in the real model" {
  (locks, timetable) = each(
    (4, Timetable.new([])),
    (6, Timetable.at_random(60, 25)),
    (40, Timetable.at_random(100, 1)),
  )

  day = finished(Day.new(Layout.usual(locks), 0, timetable))
  expect by_routine(locks, timetable) == day.summary()
}
