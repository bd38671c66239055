// Why two passes down the canal, a lock at a time, move each pond as rules/pond.stet says.
part of water

pub spec fn Waterway.joints(self, n: Int) -> Joints {
  require 0 <= n < @ponds.size

  Joints {
    inlet: if n > 0 {
      joint(@chambers[n - 1].side is :lower, @chambers[n - 1].gate > 0)
    } else {
      :apart
    },
    outlet: if n < @chambers.size {
      joint(@chambers[n].side is :upper, @chambers[n].gate > 0)
    } else {
      :apart
    },
  }
}

pub spec fn Waterway.pumped_pond(self, n: Int) -> Pond {
  require 0 <= n < @ponds.size

  lifted = if @is_pumping() { pump_rate } else { 0 }
  @pond(n).plus(if n == 0 { lifted } else if n == @chambers.size { -lifted } else { 0 })
}

pub spec fn Waterway.due_flows(self, n: Int) -> Flows {
  opaque

  if 0 <= n < @ponds.size { @pumped_pond(n).flows(@joints(n)) } else { Flows {} }
}

pub spec fn Waterway.next_pond(self, n: Int) -> Pond {
  require 0 <= n < @ponds.size

  @pumped_pond(n).after(@due_flows(n), @due_flows(n - 1).outflow, @due_flows(n + 1).inflow)
}

spec data Levels { layout: Layout, ponds: List<u32>, chambers: List<Chamber> }

type Pass = sluice | gate

// What a pass lets out of a lock into the pond below.
spec fn Levels.emptied(self, pass: Pass, lock: Int) -> Int {
  opaque

  if not (0 <= lock < min(@chambers.size, @layout.lifts.size)
      and lock + 1 < @ponds.size
      and @chambers[lock].side is :lower) {
    return 0
  }

  length = @layout.lengths[lock + 1]
  amount(pass, @chambers[lock], length, lower_drop(@chambers[lock], length, @ponds[lock + 1]))
}

// What it lets into a lock from the pond above, which has just had its own inflow.
spec fn Levels.filled(self, pass: Pass, lock: Int) -> Int {
  opaque

  if not (0 <= lock < min(@chambers.size, @layout.lifts.size)
      and lock < @ponds.size
      and @chambers[lock].side is :upper) {
    return 0
  }

  (length, above) = (@layout.lengths[lock], @ponds[lock] + @emptied(pass, lock - 1))
  drop = upper_drop(length, above, @layout.lifts[lock], @chambers[lock])
  amount(pass, @chambers[lock], length, drop)
}

spec fn amount(pass: Pass, chamber: Chamber, length: Int, drop: Int) -> Int {
  require length > 0

  if drop < 0 { return 0 }
  to_level = drop / (length + 1)
  match pass {
    :sluice => if chamber.gate == 0 { min(2 * (6 * drop / length).isqrt(), to_level) } else { 0 }
    :gate => if chamber.gate > 0 { to_level } else { 0 }
  }
}

// The pass has dealt with this many locks.
spec fn has_passed(
  ponds: [u32],
  chambers: [Chamber],
  before: Levels,
  pass: Pass,
  count: Int,
) -> Bool {
  ponds.size == before.ponds.size
    and chambers.size == before.chambers.size
    and (every n in 0..chambers.size {
      chambers[n].water
        == before.chambers[n].water
          + if n < count { before.filled(pass, n) - before.emptied(pass, n) } else { 0 }
    })
    and every n in 0..ponds.size {
      ponds[n]
        == before.ponds[n]
          + (if n <= count { before.emptied(pass, n - 1) } else { 0 })
          - (if n < count { before.filled(pass, n) } else { 0 })
    }
}

proof fn passes_make_the_flows(start: Waterway, pumped: Levels, middle: Levels, n: Int) {
  require start.layout.is_usual(),
    pumped.layout == start.layout.value,
    middle.layout == pumped.layout
  require pumped.chambers == start.chambers, pumped.ponds.size == start.ponds.size
  require every i in 0..start.ponds.size { pumped.ponds[i] == start.pumped_pond(i).water }
  require has_passed(middle.ponds, middle.chambers, pumped, :sluice, start.chambers.size)
  require has_same_gates(middle.chambers, start.chambers)
  claim start.due_flows(n).inflow == pumped.emptied(:sluice, n - 1) + middle.emptied(:gate, n - 1)
  claim start.due_flows(n).outflow == pumped.filled(:sluice, n) + middle.filled(:gate, n)
}

// Water that stops at level can't ground a boat or flood a bank.
proof fn flow_is_safe(
  layout: Layout,
  lock: Int,
  above: Int,
  chamber: Chamber,
  below: Int,
  flow: Int,
) {
  require 0 <= lock < layout.lifts.size

  (upper, lower, lift) = (layout.lengths[lock], layout.lengths[lock + 1], layout.lifts[lock])
  water = Int(chamber.water)

  require is_sound(layout, lock, above, chamber, below), flow >= 0
  require above <= upper * bank and below >= lower * draught
  require match chamber.side {
    :upper => upper * flow + flow <= upper_drop(upper, above, lift, chamber)
    :lower => lower * flow + flow <= lower_drop(chamber, lower, below)
  }

  claim if chamber.side is :upper {
    above - flow >= upper * draught and water + flow <= lift + bank
  }

  claim if chamber.side is :lower { below + flow <= lower * bank and water - flow >= draught }
}
