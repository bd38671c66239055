// Plays the real model's days, for the scripts here and in slow/ to compare the fast copy's with.
// They can't use the helpers in a .tests file, and nothing else would stop a day that never ends.
import /src/clock
import /src/day { Day, Summary }
import /src/layout { Layout }
import /src/timetable { Timetable }

// This is several times the longest of those scripts' days.
const time_allowed = 30 * 24 * clock.hour

// The totals by routine and looking ahead, on the usual canal. Returns none if a day doesn't end.
pub fn summaries(lock_count: Size, patience: Size, timetable: Timetable) -> (Summary, Summary)? {
  (try summary(lock_count, 0, timetable), try summary(lock_count, patience, timetable))
}

fn summary(lock_count: Size, patience: Size, timetable: Timetable) -> Summary? {
  var day = Day.new(Layout.usual(lock_count), patience, timetable)
  while not day.is_over() and day.now < time_allowed { day.tick() }
  if day.is_over() { day.summary() } else { none }
}
