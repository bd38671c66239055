// How long each boat has waited. The canal only counts boats, but they never overtake, so a boat's
// place in the procession says which one it is. This is kept apart so that copies stay small.
import ./canal { Canal, Heading }

// For each heading, item n is how many more ticks boat n has waited than the boat ahead of it. That
// way a queue of any length is charged with two additions.
pub type Logbook {
  steps: [List<Int>; 2],
  // All the boats' waits at each lock, in ticks.
  pub readonly waits_at: List<Int>,
}

// In ticks.
pub data Waits { total: Int = 0, longest: Int = 0 }

pub fn Logbook.new(lock_count: Size, boat_count: Size) -> Logbook {
  Logbook {
    steps: [List.filled(boat_count + 1, 0), List.filled(boat_count + 1, 0)],
    waits_at: List.filled(lock_count, 0),
  }
}

// Charges a tick to each boat that's moored at a lock, or is shut in one that has stalled.
pub fn Logbook.record(edit self, canal: Canal) {
  var ahead = canal.out_at_bottom.boat_count()
  for index in reverse 0..canal.locks.size { @record_lock(canal, index, :down, edit ahead) }

  ahead = canal.out_at_top.boat_count()
  for index in 0..canal.locks.size { @record_lock(canal, index, :up, edit ahead) }
}

// `ahead` counts the boats that have passed this lock, and then those at it and on their way too.
inline fn Logbook.record_lock(
  edit self,
  canal: Canal,
  index: Size,
  heading: Heading,
  edit ahead: Int,
) {
  lock = canal.locks[index]
  lane = if heading is :down { lock.above } else { lock.below }
  aboard = if lock.heading == heading { Int(lock.aboard) } else { 0 }
  first_waiting = if canal.stall(index) is none { ahead + aboard } else { ahead }
  past_waiting = ahead + aboard + lane.moored

  edit steps = @steps[Int(heading)]
  steps[first_waiting] += 1
  steps[past_waiting] -= 1
  @waits_at[index] += past_waiting - first_waiting
  ahead += aboard + lane.boat_count()
}

pub fn Logbook.waits(self) -> Waits {
  var waits = Waits {}
  for steps in @steps {
    var wait = 0
    for step in steps {
      wait += step
      waits = Waits { total: waits.total + wait, longest: max(waits.longest, wait) }
    }
  }

  waits
}
