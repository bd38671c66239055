// Why the packed canal's sets and counts keep standing for real locks and boats.
part of packed_canal

spec fn clears(clearing: [LockSet; history], tick: Int, lock: Int) -> Bool {
  tick >= 0 and clearing[tick % history].contains(lock)
}

spec fn ticks_to_clear(clearing: [LockSet; history], now: Int, lock: Int) -> Int {
  opaque

  if clears(clearing, now, lock) { return 1 }
  if clears(clearing, now + 1, lock) { return 2 }
  if clears(clearing, now + 2, lock) { return 3 }
  if clears(clearing, now + 3, lock) { return 4 }
  if clears(clearing, now + 4, lock) { 5 } else { 0 }
}

spec fn has_one_boat_at_most(clearing: [LockSet; history], now: Int, lock: Int) -> Bool {
  opaque

  every wait in 0..5 {
    if clears(clearing, now + wait, lock) { ticks_to_clear(clearing, now, lock) == wait + 1 }
  }
}

spec fn PackedCanal.is_clearing_in_order(self, lock: Int) -> Bool {
  has_one_boat_at_most(@clearing, @now, lock)
    and @passing.contains(lock) == (ticks_to_clear(@clearing, @now, lock) > 0)
}
