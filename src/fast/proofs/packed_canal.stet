// Why the packed canal's sets and counts keep standing for real locks and boats.
part of packed_canal

spec fn clears(clearing: [LockSet; history], tick: Int, lock: Int) -> Bool {
  tick >= 0 and clearing[tick % history].contains(lock)
}

spec fn ticks_to_clear(clearing: [LockSet; history], now: Int, lock: Int) -> Int {
  opaque

  if clears(clearing, now, lock) { return 1 }
  if clears(clearing, now + 1, lock) { return 2 }
  if clears(clearing, now + 2, lock) { return 3 }
  if clears(clearing, now + 3, lock) { return 4 }
  if clears(clearing, now + 4, lock) { 5 } else { 0 }
}

spec fn has_one_boat_at_most(clearing: [LockSet; history], now: Int, lock: Int) -> Bool {
  opaque

  every wait in 0..5 {
    if clears(clearing, now + wait, lock) { ticks_to_clear(clearing, now, lock) == wait + 1 }
  }
}

spec fn PackedCanal.is_clearing_in_order(self, lock: Int) -> Bool {
  has_one_boat_at_most(@clearing, @now, lock)
    and @passing.contains(lock) == (ticks_to_clear(@clearing, @now, lock) > 0)
}

// No boat can come out of the lock in fewer ticks than this.
spec fn PackedCanal.ticks_to_next_boat(self, lock: Int) -> Int {
  works = @works(lock)
  is_letting_out = 0 <= lock < @lock_count and works.stage is :unloading and works.passing > 0
  if is_letting_out { works.passing - 1 } else { passage_ticks - 1 }
}

// No boat can come out of the lock before until it would be a passage behind those in the lane.
spec fn PackedCanal.is_lane_in_order(self, lock: Int, heading: Heading) -> Bool {
  @lanes(heading).is_in_order(lock, @now) and every tick in @now..@now + usual_crossing {
    if @lanes(heading).is_due(lock, tick) {
      tick + passage_ticks
        <= @now + @ticks_to_next_boat(lock_before(lock, heading)) + usual_crossing
    }
  }
}

spec fn PackedCanal.is_refused(self, lock: Int) -> Bool {
  is_upper = @upper.contains(lock)
  @gates.value(lock) == 0
    and @water.head(lock, is_upper) <= usual_length
    and @water.is_unsafe_to_turn(lock, is_upper)
}

spec fn PackedCanal.is_stalled(self, lock: Int, is_upper: Bool) -> Bool {
  @loading.contains(lock) and @refused.contains(lock) and @upper.contains(lock) == is_upper
}

spec fn PackedCanal.is_next_to_stalled(self, lock: Int) -> Bool {
  last = @lock_count - 1
  @is_stalled(lock + 1, false)
    or @is_stalled(lock - 1, true)
    or (not @water.is_pumping
      and ((lock == last and @is_stalled(0, false)) or (lock == 0 and @is_stalled(last, true))))
}

spec fn PackedCanal.is_wanted(self, lock: Int, is_needed_for_water: Bool) -> Bool {
  (near, far) = if @upper.contains(lock) {
    (@going_down, @going_up)
  } else {
    (@going_up, @going_down)
  }

  has_boat_beyond = far.moored_count(lock) + far.cruising_count(lock) > 0
  @works(lock).stage is :resting
    and (near.moored_count(lock) > 0
      or (near.cruising_count(lock) == 0 and (has_boat_beyond or is_needed_for_water)))
}

spec fn PackedCanal.is_as_in_the_morning(self) -> Bool {
  @boats_inside == 0
    and @water.pumped == 0
    and @water.pond(0) == Pond { ..untouched(), chamber_above: bank }
    and (every n in 1..=@lock_count { @water.pond(n) == untouched() })
    and (every heading: Heading {
      every n in 0..@lock_count {
        @lanes(heading).moored_count(n) == 0
          and every tick: Int { not @lanes(heading).is_due(n, tick) }
      }
    })
    and every n in 0..@lock_count {
      @works(n) == Works { stage: :resting, is_upper: false, gate: 0, aboard: 0, passing: 0 }
    }
}
