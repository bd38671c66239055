// Compares the report's days with the plain ones, at full size and on real threads.
import cores
import /src/clock
import /src/day { Day, Summary }
import /src/fast/agenda
import /src/layout { Layout }
import /src/timetable { Timetable }

// Locks, boats and minutes of patience.
const days = [(60, 100, 30), (97, 40, 45), (190, 12, 60), (255, 5, 40)]

fn plain_summary(lock_count: Size, patience: Size, timetable: Timetable) -> Summary {
  var day = Day.new(Layout.usual(lock_count), patience, timetable)
  day.finish()
  day.summary()
}

fn main() -> u8 {
  for seed, (locks, boats, minutes) in days {
    (patience, timetable) = (minutes * clock.minute, Timetable.at_random(boats, u64(seed)))
    expected = (plain_summary(locks, 0, timetable), plain_summary(locks, patience, timetable))

    // The jobs finish in a different order each time.
    for _ in 0..3 {
      if agenda.both_days(locks, patience, timetable, cores.count()) != expected {
        Log.line("the day with {locks} locks and {boats} boats isn't the plain one")
        return 1
      }
    }
  }

  0
}
