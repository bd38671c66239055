// Compares the fast copy's days with the real model's, at full size and on real threads.
import cores
import /src/clock
import /src/fast/agenda
import /src/timetable { Timetable }
import ./real_days

// Locks, boats and minutes of patience.
const days = [(60, 100, 30), (97, 40, 45), (190, 12, 60), (255, 5, 40)]

fn main() -> u8 {
  for seed, (locks, boats, minutes) in days {
    (patience, timetable) = (minutes * clock.minute, Timetable.at_random(boats, u64(seed)))
    expected = real_days.summaries(locks, patience, timetable)

    // The jobs finish in a different order each time.
    for _ in 0..3 {
      if agenda.both_days(locks, patience, timetable, cores.count()) != expected {
        Log.line("the day with {locks} locks and {boats} boats isn't the real model's")
        return 1
      }
    }
  }

  0
}
