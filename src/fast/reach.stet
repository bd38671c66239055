// Bounds on the boats that a resting lock could gain by being held. They settle nineteen in twenty
// of the keeper's decisions with no trial. Both err on the side of holding a trial.
part proofs/reach

import ../canal { Heading }
import ../figures { capacity, passage_ticks, usual_crossing, wide_open }
import ../rules/lock { lock_before }
import ../rules/pond { ticks_to_level }
import ../timetable { Arrival, is_in_time_order }
import ./lanes { Lanes, more_are_due_later, one_tick_later, same_are_due }
import ./lock_set { LockSet, Position }
import ./packed_canal { PackedCanal }
import ./packed_water { lock_levels_slowly }

// No lock fills or empties in fewer ticks than this, whatever the ponds are like.
const quickest_turn = 15

// From going into one lock to mooring at the next.
const quickest_transit = 2 * (Int(passage_ticks) + Int(wide_open)) + quickest_turn + usual_crossing

// The boats that can go in by the gate that's level.
pub inline fn near_lanes(canal: PackedCanal, lock: Position) -> read Lanes {
  if canal.upper.has(lock) { canal.going_down } else { canal.going_up }
}

// The lock would carry at least this many boats if it were started now. Each takes a passage to go
// in, and the next can moor at any time until the gate has then swung shut.
pub inline fn sure_load(canal: PackedCanal, lock: Position) -> Int {
  claim is_sure(canal, lock, result)

  lanes = near_lanes(canal, lock)
  var load = lanes.moored_at(lock), wait = 0
  while 0 < load < capacity and wait <= load * passage_ticks + wide_open {
    invariant 0 <= wait <= usual_crossing and load == moored_after(canal, lock, wait)
    invariant every earlier in 0..wait {
      is_still_loading(moored_after(canal, lock, earlier), earlier)
    }

    load += Int(lanes.mooring_in(canal.now + wait).has(lock))
    wait += 1
  }

  prove every later in wait..=usual_crossing { moored_after(canal, lock, later) >= load }

  min(load, capacity)
}

// Is false only if no more than `load` boats can be moored at the level gate by the deadline.
pub inline fn may_exceed(
  canal: PackedCanal,
  lock: Position,
  load: Int,
  deadline: Int,
  expected: [Arrival],
) -> Bool {
  claim if not result and lock < canal.lock_count and is_in_time_order(expected) {
    is_out_of_reach(canal, lock, load, deadline)
      and every arrival in expected { is_too_late(canal, lock, deadline, arrival) }
  }

  lanes = near_lanes(canal, lock)
  if lanes.boats_at(lock) > load { return true }

  heading: Heading = if canal.upper.has(lock) { :down } else { :up }
  time_left = deadline - canal.now
  if locks_to_nearest(lanes.with_boats(), lock, heading) is some(locks)
      and locks * quickest_transit <= time_left {
    return true
  }

  // A boat that's in a lock may be just about to leave it.
  if locks_to_nearest(canal.carrying(heading), lock, heading) is some(locks)
      and (locks - 1) * quickest_transit + usual_crossing <= time_left {
    return true
  }

  locks_from_start = if heading is :down { lock } else { canal.lock_count - 1 - lock }
  latest = deadline - locks_from_start * quickest_transit
  for at, arrival in expected {
    invariant every earlier in expected[..at] { earlier.heading != heading }

    if arrival.due > latest { break }
    if arrival.heading == heading { return true }
  }

  prove every n in 0..canal.lock_count {
    lanes.cruising_count(n) == lanes.due_count(n, canal.now, canal.now + usual_crossing)
  } by {
    prove lanes.is_in_order(n, canal.now)
  }

  proof more_are_due_later(
    lanes,
    lock,
    canal.now,
    min(canal.now + usual_crossing, deadline),
    canal.now + usual_crossing,
  )

  false
}

// How far back it is to the nearest of these locks, along the way that boats with this heading
// come.
inline fn locks_to_nearest(locks: LockSet, lock: Position, heading: Heading) -> Int? {
  claim every n: Int {
    if locks.contains(n) and locks_between(n, lock, heading) > 0 {
      result is some(nearest) and nearest <= locks_between(n, lock, heading)
    }
  }

  match heading {
    :down => lock - try locks.minus(locks.from(lock)).last()
    :up => (try locks.from(lock + 1).first()) - lock
  }
}
