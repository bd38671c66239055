// Why locks that are refused never all wait for each other, given an ample depth. A lock that's
// short of water waits for the one above, and a lock with nowhere to empty waits for the one below.
// This is what the limit on short ponds is for.
part of water

spec fn Waterway.is_dry(self, lock: Int) -> Bool {
  require 0 <= lock < @chambers.size

  @chambers[lock].side is :lower and @is_unsafe_to_turn(lock, false)
}

spec fn Waterway.is_flooded(self, lock: Int) -> Bool {
  require 0 <= lock < @chambers.size

  @chambers[lock].side is :upper and @is_unsafe_to_turn(lock, true)
}

// No lock can be filled, and no water is on its way to one.
pub spec fn Waterway.is_spent(self) -> Bool {
  not @is_pumping()
    and every lock in 0..@chambers.size { @is_dry(lock) and @is_level_at(lock, false) }
}

proof fn spent_water_stays(spent: Waterway, levels: Levels, pass: Pass) {
  require spent.is_spent(), levels.layout == spent.layout.value
  require levels.ponds == spent.ponds, levels.chambers == spent.chambers
  claim every n in -1..=spent.chambers.size {
    levels.emptied(pass, n) == 0 and levels.filled(pass, n) == 0
  }
}

pub proof fn refusals_have_reasons(waterway: Waterway, lock: Size) {
  require lock < waterway.chambers.size
  claim if waterway.refusal(lock) == :would_ground { waterway.is_dry(lock) }
  claim if waterway.refusal(lock) == :would_flood { waterway.is_flooded(lock) }
}

// No pond is both too full for the lock above it and too shallow for the lock below.
pub proof fn neighbors_never_wait_for_each_other(waterway: Waterway, lock: Int) {
  require 1 <= lock < waterway.chambers.size
  claim not (waterway.is_flooded(lock - 1) and waterway.is_dry(lock))
}

// Nor do the end locks, once the pump has done what it can.
pub proof fn ends_never_wait_for_each_other(waterway: Waterway) {
  last = waterway.chambers.size - 1

  claim waterway.is_pumping() or not (waterway.is_flooded(last) and waterway.is_dry(0))
}

// Nor can the wait go right round the canal, since that would take less water than there is, or
// more.
pub proof fn locks_are_never_all_dry(waterway: Waterway) {
  count = waterway.chambers.size

  require waterway.layout.depth >= ample_depth(waterway.layout.value)

  claim waterway.is_pumping() or not every lock in 0..count { waterway.is_dry(lock) }

  ample_means_water_to_spare(waterway.layout.value, waterway.layout.depth)
  if every lock in 0..count { waterway.is_dry(lock) } { dry_locks_hold_little(waterway, count) }
}

proof fn ample_means_water_to_spare(layout: Layout, depth: Int) {
  surface = layout.lengths.sum() + layout.lifts.size
  most_when_dry = layout.lifts.sum() + layout.lifts[0] + 2 * pump_rate

  claim if depth >= ample_depth(layout) { surface * (depth - draught) >= most_when_dry }

  share_is_enough(most_when_dry, surface, depth - draught)
}

proof fn share_is_enough(total: Int, count: Int, share: Int) {
  require total >= 0 and count > 0
  claim (share >= total.ceil_div(count)) == (count * share >= total)
}

pub proof fn usual_depth_is_ample(layout: Layout) {
  claim ample_depth(layout) <= usual_depth

  ponds_hold_their_lifts(layout, layout.lifts.size)
  prove layout.lengths.sum()
    == layout.lengths[..layout.lifts.size].sum() + layout.lengths[layout.lifts.size]
  share_is_enough(
    layout.lifts.sum() + layout.lifts[0] + 2 * pump_rate,
    layout.lengths.sum() + layout.lifts.size,
    usual_depth - draught,
  )
}

proof fn ponds_hold_their_lifts(layout: Layout, count: Int) {
  require 0 <= count <= layout.lifts.size
  claim layout.lifts[..count].sum() <= (usual_depth - draught) * layout.lengths[..count].sum()

  if count > 0 { ponds_hold_their_lifts(layout, count - 1) }
}

pub proof fn locks_are_never_all_flooded(waterway: Waterway) {
  count = waterway.chambers.size

  claim waterway.is_pumping() or not every lock in 0..count { waterway.is_flooded(lock) }

  if every lock in 0..count { waterway.is_flooded(lock) } {
    chamber_is_within_banks(waterway, count - 1)
    flooded_locks_hold_much(waterway, count)
  }
}

proof fn chamber_is_within_banks(waterway: Waterway, lock: Int) {
  require 0 <= lock < waterway.chambers.size
  claim waterway.chambers[lock].water <= waterway.layout.lifts[lock] + bank
}

// How much more water there is than at this depth, in this many ponds and chambers from the top.
spec fn Waterway.surplus(self, ponds: Int, chambers: Int, depth: Int) -> Int {
  require 0 <= ponds <= @ponds.size and 0 <= chambers <= @chambers.size

  volume(@ponds[..ponds], @chambers[..chambers])
    - (@layout.lengths[..ponds].sum() + chambers) * depth
}

proof fn dry_locks_hold_little(waterway: Waterway, count: Int) {
  require 0 <= count <= waterway.chambers.size, every lock in 0..count { waterway.is_dry(lock) }
  claim waterway.surplus(count, count, draught) <= waterway.layout.lifts[..count].sum()

  if count > 0 { dry_locks_hold_little(waterway, count - 1) }
}

proof fn flooded_locks_hold_much(waterway: Waterway, count: Int) {
  require 0 <= count <= waterway.chambers.size, every lock in 0..count { waterway.is_flooded(lock) }
  claim waterway.surplus(count + 1, count, usual_depth) >= waterway.surplus(1, 0, usual_depth)

  if count > 0 {
    flooded_locks_hold_much(waterway, count - 1)
    prove waterway.is_flooded(count - 1)
  }
}
