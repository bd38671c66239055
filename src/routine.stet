// How locks are worked with no thought for the water: each is turned as soon as that helps anyone.
import ./canal { Canal }
import ./clock

// A boat that's crossing a pond is only heeded from this long before it moors.
const heeding_time = 5 * clock.minute

// Says whether there's a reason to start this lock now.
pub inline fn is_wanted(canal: Canal, index: Size) -> Bool {
  lock = canal.locks[index]
  if lock.stage is not :resting { return false }

  (near, far) = match canal.side(index) {
    :upper => (lock.above, lock.below)
    :lower => (lock.below, lock.above)
  }

  if near.moored > 0 { return true }

  // A lock is never turned in the face of a boat that it's ready for.
  if near.is_due_within(heeding_time) { return false }
  far.moored > 0 or far.is_due_within(heeding_time) or is_neighbor_stalled(canal, index)
}

// A lock that's short of water needs the one above to send some down, and a lock with nowhere to
// empty needs the one below to take some away. The pump joins the two ends, so once it has done
// what it can, the first and last locks are neighbors too.
inline fn is_neighbor_stalled(canal: Canal, index: Size) -> Bool {
  last = canal.locks.size - 1
  has_pump_stopped = not canal.waterway.is_pumping()
  is_next_dry = if index < last {
    canal.stall(index + 1) == :would_ground
  } else {
    has_pump_stopped and canal.stall(0) == :would_ground
  }

  is_previous_flooded = if index > 0 {
    canal.stall(index - 1) == :would_flood
  } else {
    has_pump_stopped and canal.stall(last) == :would_flood
  }

  is_next_dry or is_previous_flooded
}
