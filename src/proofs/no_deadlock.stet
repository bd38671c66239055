// Why locks that are refused never all wait for each other. A lock that's short of water waits for
// the one above, and a lock with nowhere to empty waits for the one below. This is what the limit
// on short ponds is for.
part of water

spec fn Waterway.is_dry(self, lock: Int) -> Bool {
  require 0 <= lock < @chambers.size

  @chambers[lock].side is :lower and @is_unsafe_to_turn(lock, false)
}

spec fn Waterway.is_flooded(self, lock: Int) -> Bool {
  require 0 <= lock < @chambers.size

  @chambers[lock].side is :upper and @is_unsafe_to_turn(lock, true)
}

pub proof fn refusals_have_reasons(waterway: Waterway, lock: Size) {
  require lock < waterway.chambers.size
  claim if waterway.refusal(lock) == :would_ground { waterway.is_dry(lock) }
  claim if waterway.refusal(lock) == :would_flood { waterway.is_flooded(lock) }
}

// No pond is both too full for the lock above it and too shallow for the lock below.
pub proof fn neighbors_never_wait_for_each_other(waterway: Waterway, lock: Int) {
  require 1 <= lock < waterway.chambers.size
  claim not (waterway.is_flooded(lock - 1) and waterway.is_dry(lock))
}

// Nor do the end locks, once the pump has done what it can.
pub proof fn ends_never_wait_for_each_other(waterway: Waterway) {
  last = waterway.chambers.size - 1

  claim waterway.is_pumping() or not (waterway.is_flooded(last) and waterway.is_dry(0))
}

// Nor can the wait go right round the canal, since that would take less water than there is, or
// more.
pub proof fn locks_are_never_all_dry(waterway: Waterway) {
  count = waterway.chambers.size

  claim waterway.is_pumping() or not every lock in 0..count { waterway.is_dry(lock) }

  if every lock in 0..count { waterway.is_dry(lock) } { dry_locks_hold_little(waterway, count) }
}

pub proof fn locks_are_never_all_flooded(waterway: Waterway) {
  count = waterway.chambers.size

  claim waterway.is_pumping() or not every lock in 0..count { waterway.is_flooded(lock) }

  if every lock in 0..count { waterway.is_flooded(lock) } {
    chamber_is_within_banks(waterway, count - 1)
    flooded_locks_hold_much(waterway, count)
  }
}

proof fn chamber_is_within_banks(waterway: Waterway, lock: Int) {
  require 0 <= lock < waterway.chambers.size
  claim waterway.chambers[lock].water <= waterway.layout.lifts[lock] + bank
}

// How much more water there is than in the morning, in this many ponds and chambers from the top.
spec fn Waterway.surplus(self, ponds: Int, chambers: Int) -> Int {
  require 0 <= ponds <= @ponds.size and 0 <= chambers <= @chambers.size

  volume(@ponds[..ponds], @chambers[..chambers])
    - (@layout.lengths[..ponds].sum() + chambers) * usual_depth
}

proof fn dry_locks_hold_little(waterway: Waterway, count: Int) {
  require 0 <= count <= waterway.chambers.size, every lock in 0..count { waterway.is_dry(lock) }
  claim waterway.surplus(count, count) <= -2000 * count

  if count > 0 { dry_locks_hold_little(waterway, count - 1) }
}

proof fn flooded_locks_hold_much(waterway: Waterway, count: Int) {
  require 0 <= count <= waterway.chambers.size, every lock in 0..count { waterway.is_flooded(lock) }
  claim waterway.surplus(count + 1, count) >= waterway.surplus(1, 0)

  if count > 0 {
    flooded_locks_hold_much(waterway, count - 1)
    prove waterway.is_flooded(count - 1)
  }
}
