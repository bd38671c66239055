// How long each boat has waited. The canal only counts boats, but they never overtake, so a boat's
// place in the procession says which one it is. This is kept apart so that copies stay small.
part proofs/logbook

import ./canal { Canal, Heading }

// For each heading, item n is how many more ticks boat n has waited than the boat ahead of it. That
// way a queue of any length is charged with two additions.
pub type Logbook {
  steps: [List<Int>; 2],
  // All the boats' waits at each lock, in ticks.
  pub readonly waits_at: List<Int>,
}
  claim @waits_at.sum() == total_wait(@steps[0]) + total_wait(@steps[1])

// In ticks.
pub data Waits { total: Int = 0, longest: Int = 0 }

pub fn Logbook.new(lock_count: Size, boat_count: Size) -> Logbook {
  steps = List.filled(boat_count + 1, 0)
  Logbook { steps: [steps, steps], waits_at: List.filled(lock_count, 0) }
}

// Charges a tick to each boat that's moored at a lock, or is shut in one that has stalled.
pub fn Logbook.record(edit self, canal: Canal) {
  var ahead = canal.out_at_bottom.boat_count()
  for index in reverse 0..canal.locks.size { @record_lock(canal, index, :down, edit ahead) }

  ahead = canal.out_at_top.boat_count()
  for index in 0..canal.locks.size { @record_lock(canal, index, :up, edit ahead) }
}

// `ahead` counts the boats that have passed this lock, and then those at it and on their way too.
inline fn Logbook.record_lock(
  edit self,
  canal: Canal,
  index: Size,
  heading: Heading,
  edit ahead: Int,
) {
  lock = canal.locks[index]
  lane = if heading is :down { lock.above } else { lock.below }
  aboard = if lock.heading == heading { Int(lock.aboard) } else { 0 }
  first_waiting = if canal.stall(index) is none { ahead + aboard } else { ahead }
  past_waiting = ahead + aboard + lane.moored

  edit steps = @steps[Int(heading)]
  spec before = steps
  steps[first_waiting] += 1
  spec between = steps
  steps[past_waiting] -= 1
  proof charges_those_behind(before, first_waiting, 1)
  proof charges_those_behind(between, past_waiting, -1)
  @waits_at[index] += past_waiting - first_waiting
  ahead += aboard + lane.boat_count()
}

pub fn Logbook.waits(self) -> Waits {
  // The locks' waits add up to the day's.
  claim result.total == @waits_at.sum()

  var waits = Waits {}
  for steps in @steps {
    spec earlier = waits.total
    var wait = 0
    for boat, step in steps {
      invariant wait == steps[..boat].sum() and waits.total == earlier + total_wait(steps[..boat])

      wait += step
      waits = Waits { total: waits.total + wait, longest: max(waits.longest, wait) }
    }
  }

  waits
}
