// With the keeper of `watch`, every boat gets through on canals of every length, and the report has
// that day's totals. It takes a few minutes, as
// `stet build slow/same_drawn_days.stet -o tmp/days && tmp/days`.
import cores
import random
import /src/clock
import /src/fast/agenda
import /src/figures { LockCount }
import /src/timetable { Timetable }
import /test/real_days

fn is_same_day(locks: LockCount, most_boats: Size, seed: u64) -> Bool {
  var rng = random.new(seed)
  (boats, minutes) = (rng.below(most_boats + 1), rng.below(256) >> rng.below(4))
  (patience, timetable) = (minutes * clock.minute, Timetable.at_random(boats, seed))
  if real_days.summaries(locks, patience, timetable) is some(expected)
      and agenda.both_days(locks, patience, timetable, cores.count()) == expected {
    return true
  }

  Log.line("failed with --locks {locks} --boats {boats} --patience {minutes} --seed {seed}")
  false
}

fn main() -> u8 {
  for locks in 1..=255 {
    if not is_same_day(locks, 40, u64(locks)) { return 1 }
  }

  // Short, busy canals are where locks stall, and where the rare rules show.
  for seed in 1000..5000 {
    if not is_same_day(1 + seed % 12, 200, u64(seed)) { return 1 }
  }

  0
}
