// Why the packed canal is always in the same state as the real one, if they're given the same
// boats and the same orders. `play_both` isn't part of the program. It's there for its claims.
part of packed_canal

pub type Order = arrive(Heading) | start(Position) | tick

pub fn play_both(lock_count: LockCount, now: Size, orders: [Order]) -> (PackedCanal, Canal) {
  // The two have the same water, gates and boats, and have pumped the same amount.
  claim result.0.is_same_as(result.1)

  // Routine has a reason to start the same locks in both.
  claim every n in 0..lock_count {
    result.0.wanted().contains(n) == routine.is_wanted(result.1, n)
  }

  var packed = PackedCanal.new(lock_count, now), real = Canal.new(Layout.usual(lock_count))
  prove real.locks.size == lock_count
  prove every n in 0..=lock_count { packed.water.pond(n) == real.waterway.pond(n) }
  prove every n in 0..lock_count { packed.works(n) == real.works(n) }
  prove every wait in 0..usual_crossing { not Lane {}.is_due(wait) }
  prove every n in 0..lock_count {
    packed.has_same_lane(real, n, :down) and packed.has_same_lane(real, n, :up)
  }

  for order in orders {
    invariant packed.lock_count == lock_count and packed.is_same_as(real)

    spec was_packed = packed
    spec was_real = real
    match order {
      :arrive(heading) => {
        packed.arrive(heading)
        real.arrive(heading)
        prove every n in 0..lock_count { packed.has_same_lane(real, n, :down) } by {
          prove was_packed.has_same_lane(was_real, n, :down)
        }

        prove every n in 0..lock_count { packed.has_same_lane(real, n, :up) } by {
          prove was_packed.has_same_lane(was_real, n, :up)
        }
      }
      :start(lock) => if packed.resting().has(lock) {
        packed.start(lock)
        real.start(lock)
      }
      :tick => {
        _ = packed.tick()
        real.tick()
        proof same_after_a_tick(was_packed, was_real, packed, real)
      }
    }
  }

  prove every n in 0..lock_count { packed.wanted().contains(n) == routine.is_wanted(real, n) } by {
    same_are_wanted(packed, real, n)
  }

  (packed, real)
}

pub spec fn PackedCanal.is_same_as(self, real: Canal) -> Bool {
  @lock_count == real.locks.size
    and real.waterway.layout.is_usual()
    and @boats_inside == real.boats_inside
    and @water.pumped == real.waterway.pumped
    and (every n in 0..=@lock_count { @water.pond(n) == real.waterway.pond(n) })
    and every n in 0..@lock_count {
      @works(n) == real.works(n) and @has_same_lane(real, n, :down) and @has_same_lane(real, n, :up)
    }
}

spec fn PackedCanal.has_same_lane(self, real: Canal, lock: Int, heading: Heading) -> Bool {
  require 0 <= lock < real.locks.size

  (lanes, lane) = (@lanes(heading), real.lane(lock, heading))
  lanes.moored_count(lock) == lane.moored and every tick in @now..@now + usual_crossing {
    lanes.is_due(lock, tick) == lane.is_due(tick - @now)
  }
}

proof fn same_after_a_tick(
  was_packed: PackedCanal,
  was_real: Canal,
  packed: PackedCanal,
  real: Canal,
) {
  require was_packed.is_same_as(was_real), packed.follows(was_packed), real.follows(was_real)
  require packed.boats_inside
    == was_packed.boats_inside
      - Int(was_packed.lets_out(packed.lock_count - 1, :down))
      - Int(was_packed.lets_out(0, :up))
  claim packed.is_same_as(real)

  same_ponds_follow(was_packed.water, was_real.waterway)
  prove every n in 0..=packed.lock_count { packed.water.pond(n) == real.waterway.pond(n) }
  prove every n in 0..packed.lock_count { packed.sight(was_packed, n) == real.sight(was_real, n) }
  prove every n in -1..=packed.lock_count {
    every heading: Heading {
      was_packed.lets_out(n, heading) == was_real.lets_out(n, heading)
    }
  }

  prove every n in 0..packed.lock_count { packed.has_same_lane(real, n, :down) } by {
    same_lane_after_a_tick(was_packed, was_real, packed, real, n, :down)
  }

  prove every n in 0..packed.lock_count { packed.has_same_lane(real, n, :up) } by {
    same_lane_after_a_tick(was_packed, was_real, packed, real, n, :up)
  }
}

proof fn same_lane_after_a_tick(
  was_packed: PackedCanal,
  was_real: Canal,
  packed: PackedCanal,
  real: Canal,
  lock: Int,
  heading: Heading,
) {
  source = lock_before(lock, heading)

  require 0 <= lock < real.locks.size,
    real.locks.size == was_real.locks.size,
    packed.now == was_packed.now + 1
  require real.waterway.layout.is_usual()
  require was_packed.has_same_lane(was_real, lock, heading),
    was_packed.works(lock) == was_real.works(lock)
  require packed.lane_follows(was_packed, lock, heading), real.lane_follows(was_real, lock, heading)
  require packed.sight(was_packed, lock) == real.sight(was_real, lock)
  require was_packed.lets_out(source, heading) == was_real.lets_out(source, heading)

  claim packed.has_same_lane(real, lock, heading)
}

proof fn same_are_cruising(packed: PackedCanal, real: Canal, lock: Int, heading: Heading) {
  require packed.is_same_as(real), 0 <= lock < packed.lock_count
  claim (packed.lanes(heading).cruising_count(lock) > 0)
    == real.lane(lock, heading).is_due_within(usual_crossing)

  (lanes, lane) = (packed.lanes(heading), real.lane(lock, heading))
  prove lanes.is_in_order(lock, packed.now) and packed.has_same_lane(real, lock, heading)
  prove (not lane.is_due_within(usual_crossing))
    == every wait in 0..usual_crossing { not lane.is_due(wait) }
}

proof fn same_are_wanted(packed: PackedCanal, real: Canal, lock: Int) {
  require packed.is_same_as(real), 0 <= lock < packed.lock_count
  claim packed.wanted().contains(lock) == routine.is_wanted(real, lock)

  same_are_cruising(packed, real, lock, :down)
  same_are_cruising(packed, real, lock, :up)
  prove packed.water.is_pumping == real.waterway.is_pumping()
  prove every n in 0..packed.lock_count {
    (real.stall(n) == :would_ground)
        == (packed.stalled().contains(n) and not packed.upper.contains(n))
      and (real.stall(n) == :would_flood)
        == (packed.stalled().contains(n) and packed.upper.contains(n))
  }
}
