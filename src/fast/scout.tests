import random
import ../clock { hour, minute }
import ../timetable { Timetable }

type FewLocks = Int where 3 <= it <= 6

// Every third question is answered with a hold, whether or not that's wise.
test "questions with the same outlook lead to the same future" (lock_count: FewLocks, seed: u64) {
  arrivals = Timetable.at_random(24, seed).arrivals
  var scout = Scout.new(lock_count, 100, arrivals), earlier: (Int, Trial)? = none, asked = 0
  while scout.next_question(arrivals) is some(question) {
    if earlier is some((outlook, trial)) and outlook == question.outlook {
      var first = copy trial, second = scout.present()
      expect first.cost_at(question.end, arrivals) == second.cost_at(question.end, arrivals)
    }

    earlier = (question.outlook, scout.present())
    asked += 1
    scout.answer(question, if asked % 3 == 0 { question.deadline } else { question.likely_answer })
  }
}

// Plays a day on which each question is answered at random, and often with the longest hold that's
// allowed. That takes no trials, so it's quick on a long canal.
fn expect_boats_through_in_time(
  lock_count: LockCount,
  patience: Size,
  boat_count: Size,
  seed: u64,
) {
  arrivals = Timetable.at_random(boat_count, seed).arrivals
  var scout = Scout.new(lock_count, patience, arrivals), rng = random.new(seed)
  var idle = LockSet {}, idle_since = List.filled(lock_count, 0)
  var passages_left = lock_count * boat_count + 1
  while not scout.day.is_over(arrivals) {
    while scout.direct(arrivals) is some(question) {
      now = scout.day.canal.now
      scout.answer(question, match rng.below(3) {
        0 => none
        1 => question.deadline
        else => now + 1 + rng.below(question.deadline - now)
      })
    }

    scout.tick(arrivals)
    canal = scout.day.canal

    // Once patience is out, a lock may still wait for a boat that's already crossing the pond to
    // it.
    was_idle = replace(
      edit idle,
      canal.resting().among(canal.going_down.with_moored().plus(canal.going_up.with_moored())),
    )
    idle.minus(was_idle).for_each(lock => idle_since[lock] = canal.now)
    was_idle.minus(idle).for_each(lock => {
      expect canal.now - idle_since[lock] <= patience + 5 * minute + 1
    })

    // The day would never end if the boats were stuck, so some boat has to pass a lock every day.
    if canal.now % (24 * hour) == 0 {
      expect replace(edit passages_left, canal.passages_left()) > canal.passages_left()
    }
  }

  expect scout.summary().boats_through == boat_count and scout.day.canal.boats_inside == 0
}

test "on a canal of any length, every boat gets through and no hold outlasts patience" (
  lock_count: LockCount,
  minutes: u8,
  boat_count: u8,
  seed: u64,
) {
  set_time_limit(120s)
  expect_boats_through_in_time(lock_count, Int(minutes) * minute, boat_count, seed)
}

test "on the longest canal and a crowded one, every boat gets through and no hold outlasts patience" {
  set_time_limit(120s)
  (lock_count, minutes, boat_count) = each((255, 255, 100), (255, 30, 300), (33, 10, 3000))
  expect_boats_through_in_time(lock_count, minutes * minute, boat_count, 1)
}
