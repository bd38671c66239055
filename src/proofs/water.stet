// Why two passes down the canal, a lock at a time, move each pond as rules/pond.stet says.
part of water

pub spec fn Waterway.joints(self, n: Int) -> Joints {
  require 0 <= n < @ponds.size

  Joints {
    inlet: if n > 0 {
      joint(@chambers[n - 1].side is :lower, @chambers[n - 1].gate > 0)
    } else {
      :apart
    },
    outlet: if n < @chambers.size {
      joint(@chambers[n].side is :upper, @chambers[n].gate > 0)
    } else {
      :apart
    },
  }
}

pub spec fn Waterway.pumped_pond(self, n: Int) -> Pond {
  require 0 <= n < @ponds.size

  lifted = if @is_pumping() { pump_rate } else { 0 }
  @pond(n).plus(if n == 0 { lifted } else if n == @chambers.size { -lifted } else { 0 })
}

pub spec fn Waterway.due_flows(self, n: Int) -> Flows {
  opaque

  if 0 <= n < @ponds.size { @pumped_pond(n).flows(@joints(n)) } else { Flows {} }
}

pub spec fn Waterway.next_pond(self, n: Int) -> Pond {
  require 0 <= n < @ponds.size

  @pumped_pond(n).after(@due_flows(n), @due_flows(n - 1).outflow, @due_flows(n + 1).inflow)
}

spec data Levels { ponds: List<u16>, chambers: List<Chamber> }

type Pass = sluice | gate

// What a pass lets out of a lock into the pond below.
spec fn Levels.emptied(self, pass: Pass, lock: Int) -> Int {
  opaque

  if not (0 <= lock < @chambers.size
      and lock + 1 < @ponds.size
      and @chambers[lock].side is :lower) {
    return 0
  }

  amount(pass, @chambers[lock], lower_drop(@chambers[lock], @ponds[lock + 1]))
}

// What it lets into a lock from the pond above, which has just had its own inflow.
spec fn Levels.filled(self, pass: Pass, lock: Int) -> Int {
  opaque

  if not (0 <= lock < @chambers.size and lock < @ponds.size and @chambers[lock].side is :upper) {
    return 0
  }

  amount(
    pass,
    @chambers[lock],
    upper_drop(@ponds[lock] + @emptied(pass, lock - 1), @chambers[lock]),
  )
}

spec fn amount(pass: Pass, chamber: Chamber, head: Int) -> Int {
  match pass {
    :sluice => if chamber.gate == 0 { sluiced(head) } else { 0 }
    :gate => if chamber.gate > 0 { head / 7 } else { 0 }
  }
}

// The pass has dealt with this many locks.
spec fn has_passed(
  ponds: [u16],
  chambers: [Chamber],
  before: Levels,
  pass: Pass,
  count: Int,
) -> Bool {
  ponds.size == before.ponds.size
    and chambers.size == before.chambers.size
    and (every n in 0..chambers.size {
      chambers[n].water
        == before.chambers[n].water
          + if n < count { before.filled(pass, n) - before.emptied(pass, n) } else { 0 }
    })
    and every n in 0..ponds.size {
      ponds[n]
        == before.ponds[n]
          + (if n <= count { before.emptied(pass, n - 1) } else { 0 })
          - (if n < count { before.filled(pass, n) } else { 0 })
    }
}

proof fn passes_make_the_flows(start: Waterway, pumped: Levels, middle: Levels, n: Int) {
  require pumped.chambers == start.chambers, pumped.ponds.size == start.ponds.size
  require every i in 0..start.ponds.size { pumped.ponds[i] == start.pumped_pond(i).water }
  require has_passed(middle.ponds, middle.chambers, pumped, :sluice, start.chambers.size)
  require has_same_gates(middle.chambers, start.chambers)
  claim start.due_flows(n).inflow == pumped.emptied(:sluice, n - 1) + middle.emptied(:gate, n - 1)
  claim start.due_flows(n).outflow == pumped.filled(:sluice, n) + middle.filled(:gate, n)
}
