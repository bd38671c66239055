// Why the packed canal's sets and counts keep standing for real locks and boats.
part of packed_canal

spec fn clears(clearing: [LockSet; history], tick: Int, lock: Int) -> Bool {
  tick >= 0 and clearing[tick % history].contains(lock)
}

spec fn ticks_to_clear(clearing: [LockSet; history], now: Int, lock: Int) -> Int {
  opaque

  if clears(clearing, now, lock) { return 1 }
  if clears(clearing, now + 1, lock) { return 2 }
  if clears(clearing, now + 2, lock) { return 3 }
  if clears(clearing, now + 3, lock) { return 4 }
  if clears(clearing, now + 4, lock) { 5 } else { 0 }
}

spec fn has_one_boat_at_most(clearing: [LockSet; history], now: Int, lock: Int) -> Bool {
  opaque

  every wait in 0..5 {
    if clears(clearing, now + wait, lock) { ticks_to_clear(clearing, now, lock) == wait + 1 }
  }
}

spec fn PackedCanal.is_clearing_in_order(self, lock: Int) -> Bool {
  has_one_boat_at_most(@clearing, @now, lock)
    and @passing.contains(lock) == (ticks_to_clear(@clearing, @now, lock) > 0)
}

// No boat can come out of the lock in fewer ticks than this.
spec fn PackedCanal.ticks_to_next_boat(self, lock: Int) -> Int {
  works = @works(lock)
  is_letting_out = 0 <= lock < @lock_count and works.stage is :unloading and works.passing > 0
  if is_letting_out { works.passing - 1 } else { passage_ticks - 1 }
}

// No boat can come out of the lock before until it would be a passage behind those in the lane.
spec fn PackedCanal.is_lane_in_order(self, lock: Int, heading: Heading) -> Bool {
  @lanes(heading).is_in_order(lock, @now) and every tick in @now..@now + cruise_ticks {
    if @lanes(heading).is_due(lock, tick) {
      tick + passage_ticks <= @now + @ticks_to_next_boat(lock_before(lock, heading)) + cruise_ticks
    }
  }
}
