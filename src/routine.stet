// How locks are worked with no thought for the water: each is turned as soon as that helps anyone.
import ./canal { Canal, Lane }
import ./clock

// A boat that's crossing a pond is only heeded from this long before it moors.
const heeding_time = 5 * clock.minute

// Says whether there's a reason to start this lock now.
pub inline fn is_wanted(canal: Canal, index: Size) -> Bool {
  lock = canal.locks[index]
  if lock.stage is not :resting { return false }

  if not is_heeded(lock.above) and not is_heeded(lock.below) {
    return is_neighbor_stalled(canal, index)
  }

  // A lock is never turned in the face of a boat that it's ready for.
  near = lock.lane(canal.side(index))
  near.moored > 0 or not is_heeded(near)
}

inline fn is_heeded(lane: Lane) -> Bool { (lane.moored > 0) | lane.is_due_within(heeding_time) }

// A lock that's short of water needs the one above to send some down, and a lock with nowhere to
// empty needs the one below to take some away. The pump joins the two ends, so once it has done
// what it can, the first and last locks are neighbors too.
inline fn is_neighbor_stalled(canal: Canal, index: Size) -> Bool {
  last = canal.locks.size - 1
  is_next_dry = if index < last {
    canal.stall(index + 1) == :would_ground
  } else {
    canal.stall(0) == :would_ground and not canal.waterway.is_pumping()
  }

  is_previous_flooded = if index > 0 {
    canal.stall(index - 1) == :would_flood
  } else {
    canal.stall(last) == :would_flood and not canal.waterway.is_pumping()
  }

  is_next_dry or is_previous_flooded
}
