// Why the packed water moves exactly as rules/pond.stet says. These all cover one pond more than
// there are, since the last row reads its neighbor's flows.
part of packed_water

// What's stored for a pond.
spec data Stored { pond: Pond, head_in: Int, head_out: Int }

spec fn exactly(pond: Pond) -> Stored {
  Stored { pond, head_in: pond.head_in(), head_out: pond.head_out() }
}

spec fn Stored.is_exact(self) -> Bool { self == exactly(@pond) and @pond.fits() }

spec fn Ponds.lane(self, k: Int) -> Stored {
  require 0 <= k < row_size

  Stored {
    pond: Pond {
      water: @water[k],
      chamber_above: @chamber_above[k],
      chamber_below: @chamber_below[k],
    },
    head_in: @head_in[k],
    head_out: @head_out[k],
  }
}

spec fn Ponds.flows(self, k: Int) -> Flows {
  require 0 <= k < row_size

  Flows { inflow: @inflow[k], outflow: @outflow[k] }
}

spec fn joints_of(shut_in: Bool, open_in: Bool, any_out: Bool, shut_out: Bool) -> Joints {
  Joints {
    inlet: if open_in { :gate } else if shut_in { :sluice } else { :apart },
    outlet: if shut_out { :sluice } else if any_out { :gate } else { :apart },
  }
}

// A guess may open a gate that's far from level, and then it doesn't matter what's planned.
spec fn is_plan(flows: Flows, lane: Stored, joints: Joints) -> Bool {
  if lane.is_exact() and lane.pond.has_gates_within(joints, usual_length + pump_rate) {
    flows == lane.pond.flows(joints)
  }
}

spec fn Soundings.describe(self, n: Int, pond: Pond) -> Bool {
  (n == 0 or @level_in.contains(n) == (pond.head_in() <= usual_length))
    and @level_out.contains(n) == (pond.head_out() <= usual_length)
    and @dry.contains(n) == pond.is_dry()
    and @full.contains(n) == pond.is_full()
}

spec fn Soundings.agree_with(self, other: Soundings, n: Int) -> Bool {
  @level_in.contains(n) == other.level_in.contains(n)
    and @level_out.contains(n) == other.level_out.contains(n)
    and @dry.contains(n) == other.dry.contains(n)
    and @full.contains(n) == other.full.contains(n)
}

spec fn PackedWater.stored(self, n: Int) -> Stored { stored_in(@rows, n) }
spec fn PackedWater.flows(self, n: Int) -> Flows { flows_in(@rows, n) }

spec fn stored_in(rows: [Ponds; word_count + 2], n: Int) -> Stored {
  opaque

  if 0 <= n <= pond_count {
    rows[n / row_size + 1].lane(n % row_size)
  } else {
    exactly(untouched())
  }
}

spec fn flows_in(rows: [Ponds; word_count + 2], n: Int) -> Flows {
  opaque

  if 0 <= n <= pond_count {
    rows[n / row_size + 1].flows(n % row_size)
  } else {
    rows[0].flows(row_size - 1)
  }
}

spec fn PackedWater.pumped_into(self, n: Int) -> Int {
  if not @is_pumping {
    0
  } else if n == 0 {
    pump_rate
  } else if n == @lock_count {
    -pump_rate
  } else {
    0
  }
}

spec fn PackedWater.is_worked(self, n: Int) -> Bool {
  0 <= n and n / row_size <= @lock_count / row_size and is_awake(@awake_rows, n)
}

spec fn is_awake(rows: u32, n: Int) -> Bool {
  n < 0 or n >= pond_count or has_bit32(rows, n / row_size)
}

// Every pond that the lock can disturb is awake.
spec fn covers(rows: u32, lock: Int) -> Bool {
  is_awake(rows, lock - 1)
    and is_awake(rows, lock)
    and is_awake(rows, lock + 1)
    and is_awake(rows, lock + 2)
}

// Only the plan, and the rows that are awake, may differ.
spec fn PackedWater.has_same_water(self, other: PackedWater) -> Bool {
  (@lock_count, @is_pumping, @pumped) == (other.lock_count, other.is_pumping, other.pumped)
    and (@soundings, @end_locks) == (other.soundings, other.end_locks)
    and every n in 0..=pond_count { @stored(n) == other.stored(n) }
}

spec fn PackedWater.is_served_truly(self) -> Bool {
  @awake_rows < 1 << word_count and every n in 0..pond_count {
    if @served.contains(n) { covers(@awake_rows, n) }
  }
}

spec fn PackedWater.is_still_where_skipped(self) -> Bool {
  every n in -1..=pond_count { @is_worked(n) or @flows(n) == Flows {} }
}

spec fn PackedWater.is_planned(self) -> Bool {
  every n in 0..pond_count {
    if @is_worked(n) { is_plan(@flows(n), @stored(n), @planned_for.joints(n)) }
  }
}

pub spec fn PackedWater.settings(self) -> Settings { @planned_for }

// All that's kept beside the water agrees with it.
pub spec fn PackedWater.is_in_order(self) -> Bool {
  (every n in 0..=pond_count { @stored(n) == exactly(@stored(n).pond) })
    and (every n in @lock_count + 1..=pond_count { @pond(n) == untouched() })
    and @pond(0).chamber_above == bank
    and @pond(@lock_count).chamber_below == usual_depth
    and @is_pumping == (@pond(@lock_count).water - @pond(0).water >= 2 * pump_rate)
    and (every n in 0..=@lock_count { @soundings.describe(n, @pond(n)) })
    and @end_locks.contains(0)
    and @end_locks.contains(@lock_count - 1)
    and @is_served_truly()
    and @is_still_where_skipped()
    and @is_planned()
}

// The next flow is planned for these settings, and no row that it could move is asleep.
pub spec fn PackedWater.is_set_for(self, settings: Settings) -> Bool {
  @is_in_order()
    and (every n: Int {
      @planned_for.upper.contains(n) == settings.upper.contains(n)
        and @planned_for.open.contains(n) == settings.open.contains(n)
    })
    and (not @is_pumping or (@served.contains(0) and @served.contains(@lock_count - 1)))
    and every n in 0..@lock_count {
      @served.contains(n) or @head(n, settings.upper.contains(n)) <= usual_length
    }
}

spec fn PackedWater.after_flows(self, n: Int) -> Pond {
  @stored(n).pond.after(@flows(n), @flows(n - 1).outflow, @flows(n + 1).inflow)
}

spec fn has_moved(
  before: PackedWater,
  now: PackedWater,
  soundings: Soundings,
  n: Int,
  is_moved: Bool,
) -> Bool {
  if is_moved {
    now.stored(n) == exactly(before.after_flows(n)) and soundings.describe(n, before.after_flows(n))
  } else {
    now.stored(n) == before.stored(n) and soundings.agree_with(before.soundings, n)
  }
}

// What would pass if no row were ever skipped.
pub spec fn PackedWater.due_flows(self, n: Int) -> Flows {
  opaque

  if 0 <= n <= @lock_count { @stored(n).pond.flows(@planned_for.joints(n)) } else { Flows {} }
}

pub spec fn PackedWater.next_pond(self, n: Int) -> Pond {
  opaque

  @stored(n).pond.after(@due_flows(n), @due_flows(n - 1).outflow, @due_flows(n + 1).inflow)
}

spec fn PackedWater.is_ready(self) -> Bool { @is_set_for(@planned_for) and @is_safe(@planned_for) }

// Water only moves in rows that are worked, and so do the chambers that it goes to or comes from.
proof fn flows_are_due(water: PackedWater, n: Int) {
  require water.is_ready(), -1 <= n <= pond_count
  claim water.flows(n) == water.due_flows(n)
  claim water.due_flows(n).inflow >= 0 and water.due_flows(n).outflow >= 0
  claim if water.due_flows(n).inflow > 0 {
    water.is_worked(n - 1)
      and water.is_worked(n)
      and water.planned_for.joints(n).inlet is not :apart
  }

  claim if water.due_flows(n).outflow > 0 {
    water.is_worked(n)
      and water.is_worked(n + 1)
      and water.planned_for.joints(n).outlet is not :apart
  }
}

proof fn next_pond_is_safe(water: PackedWater, n: Int) {
  require water.is_ready(), 0 <= n <= water.lock_count
  claim water.next_pond(n).is_sound(water.planned_for.joints(n))
  claim water.next_pond(n).has_gates_within(water.planned_for.joints(n), usual_length)
  claim water.next_pond(n).chamber_below == water.next_pond(n + 1).chamber_above

  flows_are_due(water, n - 1)
  flows_are_due(water, n)
  flows_are_due(water, n + 1)
}

proof fn next_ponds_are_safe(water: PackedWater) {
  require water.is_ready()
  claim every n in 0..=water.lock_count {
    water.next_pond(n).is_sound(water.planned_for.joints(n))
      and water.next_pond(n).has_gates_within(water.planned_for.joints(n), usual_length)
      and water.next_pond(n).chamber_below == water.next_pond(n + 1).chamber_above
  } by {
    next_pond_is_safe(water, n)
  }

  claim every n in water.lock_count + 1..=pond_count { water.next_pond(n) == untouched() }

  claim water.next_pond(0).chamber_above == bank
  claim every n in 0..=pond_count {
    if water.is_worked(n) {
      water.next_pond(n) == water.after_flows(n)
    } else {
      water.next_pond(n) == water.stored(n).pond and water.pumped_into(n) == 0
    }
  } by {
    flows_are_due(water, n - 1)
    flows_are_due(water, n)
    if n < pond_count { flows_are_due(water, n + 1) }
  }
}

proof fn no_water_is_lost(before: PackedWater, now: PackedWater, count: Int) {
  require 0 <= count <= before.lock_count, before.due_flows(0).inflow == 0
  require every n in 0..=before.lock_count { now.pond(n) == before.next_pond(n) }
  claim now.water_above(count)
    == before.water_above(count)
      - before.due_flows(count).inflow
      + if count > 0 { before.pumped_into(0) } else { 0 }

  if count > 0 { no_water_is_lost(before, now, count - 1) }
}

pub proof fn stays_safe(water: PackedWater, from: Settings, to: Settings) {
  require water.is_safe(from), every n: Int { may_change(water, from, to, n) }
  claim water.is_safe(to)
}

// Only its own sluice lowers the head across a shut lock.
pub proof fn lock_levels_slowly(before: PackedWater, now: PackedWater, lock: Int) {
  is_upper = before.settings().upper.contains(lock)

  require before.is_set_for(before.settings()), before.is_safe(before.settings())
  require 0 <= lock < before.lock_count, not before.settings().open.contains(lock)
  require every n in 0..=before.lock_count { now.pond(n) == before.next_pond(n) }

  claim ticks_to_level(now.head(lock, is_upper)) >= ticks_to_level(before.head(lock, is_upper)) - 1

  n = if is_upper { lock } else { lock + 1 }
  unfold before.next_pond(n)
  unfold before.due_flows(n - 1)
  unfold before.due_flows(n)
  pond = before.stored(n).pond
  if is_upper {
    added = if before.planned_for.joints(n).inlet is :sluice { sluiced(pond.head_in()) } else { 0 }
    heads_fall_slowly(before.head(lock, is_upper), before.pumped_into(n) + added)
  } else {
    heads_fall_slowly(before.head(lock, is_upper), -before.pumped_into(n))
  }
}

// The same ponds, joined in the same way, come to the same ponds a tick later.
pub proof fn same_ponds_follow(packed: PackedWater, real: Waterway) {
  require packed.is_in_order(), packed.lock_count == real.chambers.size
  require every n in 0..=packed.lock_count {
    packed.pond(n) == real.pond(n) and packed.settings().joints(n) == real.joints(n)
  }

  claim packed.is_pumping == real.is_pumping()
  claim every n in 0..=packed.lock_count { packed.next_pond(n) == real.next_pond(n) }

  prove every n in -1..=packed.lock_count + 1 { packed.due_flows(n) == real.due_flows(n) }
}
