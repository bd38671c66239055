// The model's plumbing: ponds, chambers, sluices, gates and the return pump. It knows nothing of
// boats or keepers. Only this module can move water or a gate, and it refuses any unsafe move.
//
// Volumes are in millilitres. Heights are in hundredths of a millimetre, which is how far one
// millilitre raises a chamber, so a chamber's volume is also its depth.
part proofs/water

import ./layout { Layout, lift, pond_area }
import ./rules/pond { Flows, Joints, Pond, joint, sluiced }

// The depth that a boat needs, the depth of a pond in the morning, and the most that it can hold.
pub const draught = 2000
pub const usual_depth = 4000
pub const bank = 6000

// A gate takes this many ticks to swing.
pub const wide_open: u8 = 6

// The millilitres that the pump lifts in a tick.
pub const pump_rate = 80

pub type Opening = u8 where it <= wide_open
pub type Side = upper | lower

// A chamber always has the sluice on one side drawn, and only the gate on that side can move. The
// other gate and sluice are shut, so there's no way to let the canal run straight through.
pub data Chamber { water: u16, side: Side, gate: Opening }

// Why a lock can't be turned, which is to start filling or emptying it.
pub type Refusal = not_ready | would_ground | would_flood

// Both lists start at the top. Chamber i is between pond i and pond i + 1.
pub type Waterway {
  pub readonly layout: Frozen<Layout>,
  pub readonly ponds: List<u16>,
  pub readonly chambers: List<Chamber>,
  pub readonly pumped: Int = 0,
} where chambers.size == layout.lifts.size and ponds.size == chambers.size + 1
  // No water appears or vanishes: there's always just what was poured in.
  claim volume(@ponds, @chambers) == (@ponds.size * pond_area + @chambers.size) * usual_depth

  // A gate is only open while the water on both sides is level.
  claim every i in 0..@chambers.size { is_shut_or_level(@ponds, @chambers, i) }

  // Every pond is deep enough for a boat and within its banks, and every chamber is deep enough.
  claim every i in 0..@ponds.size { pond_area * draught <= @ponds[i] <= pond_area * bank }
  claim every i in 0..@chambers.size { @chambers[i].water >= draught }

  // This is why that stays true.
  claim is_safe(@ponds, @chambers)

spec fn volume(ponds: [u16], chambers: [Chamber]) -> Int {
  ponds.sum() + chambers.sum(chamber => Int(chamber.water))
}

spec fn has_same_gates(now: [Chamber], before: [Chamber]) -> Bool {
  now.size == before.size and every i in 0..now.size {
    now[i].gate == before[i].gate and now[i].side == before[i].side
  }
}

// How far the surface drops across a gate, times `pond_area`.
spec fn upper_drop(above: Int, chamber: Chamber) -> Int {
  pond_area * lift + above - pond_area * Int(chamber.water)
}

spec fn lower_drop(chamber: Chamber, below: Int) -> Int { pond_area * Int(chamber.water) - below }

// Level is within a hundredth of a millimetre.
spec fn is_shut_or_level(ponds: [u16], chambers: [Chamber], i: Int) -> Bool {
  drop = match chambers[i].side {
    :upper => upper_drop(ponds[i], chambers[i])
    :lower => lower_drop(chambers[i], ponds[i + 1])
  }

  chambers[i].gate == 0 or -pond_area <= drop <= pond_area
}

spec fn is_safe(ponds: [u16], chambers: [Chamber]) -> Bool {
  ponds.size == chambers.size + 1
    and every i in 0..ponds.size { pond_area * draught <= ponds[i] <= pond_area * bank }
    and every i in 0..chambers.size { is_sound(ponds[i], chambers[i], ponds[i + 1]) }
}

// The surface never steps up on the way down the canal, and the chamber can finish leveling with
// its pond without grounding a boat or flooding a bank.
spec fn is_sound(above: Int, chamber: Chamber, below: Int) -> Bool {
  upper_drop(above, chamber) >= 0 and lower_drop(chamber, below) >= 0 and match chamber.side {
    :upper => above + Int(chamber.water) - lift >= (pond_area + 1) * draught
    :lower => below + Int(chamber.water) <= (pond_area + 1) * bank
  }
}

// The end ponds have the same stand-ins for their missing chambers as in the packed water.
pub spec fn Waterway.pond(self, n: Int) -> Pond {
  require 0 <= n < @ponds.size

  Pond {
    water: @ponds[n],
    chamber_above: if n > 0 { @chambers[n - 1].water } else { bank },
    chamber_below: if n < @chambers.size { @chambers[n].water } else { usual_depth },
  }
}

// Says that the water is what it was in `before`, a tick on, by the rule that the packed water
// follows.
pub spec fn Waterway.follows(self, before: Waterway) -> Bool {
  @ponds.size == before.ponds.size
    and @pumped == before.pumped + (if before.is_pumping() { pump_rate } else { 0 })
    and every n in 0..@ponds.size { @pond(n) == before.next_pond(n) }
}

// Every chamber starts empty, which is level with the pond below, and with its gates shut.
pub fn Waterway.new(take layout: Layout) -> Waterway {
  lock_count = layout.lifts.size
  Waterway {
    layout: Frozen.of(layout),
    ponds: List.filled(lock_count + 1, u16(pond_area * usual_depth)),
    chambers: List.filled(lock_count, Chamber { water: usual_depth, side: :lower, gate: 0 }),
  }
}

// Lets a tick's worth of water through the pump, the sluices and the open gates.
pub fn Waterway.flow(edit self) {
  claim has_same_gates(@chambers, old @chambers)
  claim @follows(old self)

  if @is_pumping() {
    @ponds[@chambers.size] -= pump_rate
    @ponds[0] += pump_rate
    @pumped += pump_rate
  }

  spec pumped = Levels { ponds: @ponds, chambers: @chambers }
  run_sluices(edit @ponds, edit @chambers)
  spec sluiced_levels = Levels { ponds: @ponds, chambers: @chambers }
  level_open_gates(edit @ponds, edit @chambers)
  prove every n in 0..@ponds.size { @pond(n) == (old self).next_pond(n) } by {
    passes_make_the_flows(old self, pumped, sluiced_levels, n - 1)
    passes_make_the_flows(old self, pumped, sluiced_levels, n)
    passes_make_the_flows(old self, pumped, sluiced_levels, n + 1)
  }
}

// The pump runs whenever the bottom pond is deeper than the top one, and stops short of
// overshooting.
pub fn Waterway.is_pumping(self) -> Bool {
  Int(@ponds[@chambers.size]) - Int(@ponds[0]) >= 2 * pump_rate
}

// Says whether the water is level across the gate that can move.
pub inline fn Waterway.is_level(self, lock: Size) -> Bool {
  head_at(@ponds, @chambers, lock) <= pond_area
}

// Swings the gate one step further open, if the water is level.
pub inline fn Waterway.open_gate(edit self, lock: Size) {
  if @is_level(lock) and @chambers[lock].gate < wide_open { @chambers[lock].gate += 1 }
}

// Swings the gate one step further shut.
pub inline fn Waterway.close_gate(edit self, lock: Size) {
  if @chambers[lock].gate > 0 { @chambers[lock].gate -= 1 }
}

// Looks at where the water would settle if the lock were turned now. Nothing but this lock draws
// from the pond above or feeds the pond below, so a turn that's safe to start is safe to finish.
pub fn Waterway.refusal(self, lock: Size) -> Refusal? {
  chamber = @chambers[lock]
  if chamber.gate > 0 or not @is_level(lock) { return :not_ready }
  match chamber.side {
    :lower => {
      shared = Int(@ponds[lock]) + Int(chamber.water) - lift
      if shared < (pond_area + 1) * draught { :would_ground } else { none }
    }
    :upper => {
      shared = Int(@ponds[lock + 1]) + Int(chamber.water)
      if shared > (pond_area + 1) * bank { :would_flood } else { none }
    }
  }
}

// Starts filling an empty lock or emptying a full one, unless that's refused.
pub fn Waterway.turn(edit self, lock: Size) -> Bool {
  // A filling is never started that would leave the pond too shallow once the two were level, and
  // one that wouldn't is always started if the lock is ready.
  claim if old @chambers[lock].side is :lower {
    settled = (old @ponds[lock] + (Int(old @chambers[lock].water) - lift)) / (pond_area + 1)
    result == (old @chambers[lock].gate == 0 and old @is_level(lock) and settled >= draught)
  }

  claim result or self == old self

  if @refusal(lock) is not none { return false }
  @chambers[lock].side = if @chambers[lock].side is :upper { :lower } else { :upper }
  true
}

inline fn run_sluices(edit ponds: [u16], edit chambers: [Chamber]) {
  spec before = Levels { ponds: old ponds, chambers: old chambers }
  require ponds.size == chambers.size + 1
  proved require is_safe(ponds, chambers) and are_open_pairs_level(ponds, chambers)
  claim is_safe(ponds, chambers) and are_open_pairs_level(ponds, chambers)
  claim volume(ponds, chambers) == volume(old ponds, old chambers)
  claim has_same_gates(chambers, old chambers)
  claim has_passed(ponds, chambers, before, :sluice, chambers.size)
  claim never panics

  for lock in 0..chambers.size {
    invariant is_safe(ponds, chambers) and are_open_pairs_level(ponds, chambers)

    // Whatever leaves one side of a lock goes into the other.
    invariant volume(ponds, chambers) == volume(old ponds, old chambers)
    invariant has_passed(ponds, chambers, before, :sluice, lock)

    head = head_at(ponds, chambers, lock)
    if chambers[lock].gate == 0 and head > pond_area {
      pass_down(edit ponds, edit chambers, lock, min(sluice_rate(head), amount_to_level(head)))
    }
  }
}

// An open gate makes one body of water, so its chamber follows whatever the pond has just done.
inline fn level_open_gates(edit ponds: [u16], edit chambers: [Chamber]) {
  spec before = Levels { ponds: old ponds, chambers: old chambers }
  require ponds.size == chambers.size + 1
  proved require is_safe(ponds, chambers) and are_open_pairs_level(ponds, chambers)
  claim is_safe(ponds, chambers)
  claim every i in 0..chambers.size { is_shut_or_level(ponds, chambers, i) }
  claim volume(ponds, chambers) == volume(old ponds, old chambers)
  claim has_same_gates(chambers, old chambers)
  claim has_passed(ponds, chambers, before, :gate, chambers.size)
  claim never panics

  for lock in 0..chambers.size {
    invariant is_safe(ponds, chambers) and are_open_pairs_level(ponds, chambers)

    // Whatever leaves one side of a lock goes into the other.
    invariant volume(ponds, chambers) == volume(old ponds, old chambers)
    invariant has_same_gates(chambers, old chambers)
    invariant has_passed(ponds, chambers, before, :gate, lock)

    // The gates that have been visited stay level, as a later one never moves their pond.
    invariant every i in 0..lock { is_shut_or_level(ponds, chambers, i) }

    if chambers[lock].gate > 0 {
      pass_down(edit ponds, edit chambers, lock, amount_to_level(head_at(ponds, chambers, lock)))
    }
  }
}

// A pond with an open gate at each end has no sluice running, so leveling one can't upset the
// other.
spec fn are_open_pairs_level(ponds: [u16], chambers: [Chamber]) -> Bool {
  every i in 1..chambers.size {
    (first, second) = (chambers[i - 1], chambers[i])
    if first.side is :lower and first.gate > 0 and second.side is :upper and second.gate > 0 {
      is_shut_or_level(ponds, chambers, i - 1) and is_shut_or_level(ponds, chambers, i)
    }
  }
}

// The drop in the surface across the drawn sluice, times `pond_area` so that it's a whole number.
inline fn head_at(ponds: [u16], chambers: [Chamber], lock: Size) -> Int {
  chamber = chambers[lock]
  match chamber.side {
    :upper => Int(ponds[lock]) + pond_area * (lift - Int(chamber.water))
    :lower => pond_area * Int(chamber.water) - Int(ponds[lock + 1])
  }
}

// Moves water downhill, on the side where the sluice is drawn.
inline fn pass_down(edit ponds: [u16], edit chambers: [Chamber], lock: Size, amount: Int) {
  match chambers[lock].side {
    :upper => {
      ponds[lock] -= u16(amount)
      chambers[lock].water += u16(amount)
    }
    :lower => {
      chambers[lock].water -= u16(amount)
      ponds[lock + 1] += u16(amount)
    }
  }
}

// Each millilitre takes `pond_area` off the head on the chamber's side, and 1 on the pond's.
inline fn amount_to_level(head: Int) -> Int { head / (pond_area + 1) }

// Torricelli's law: the flow through an opening goes by the square root of the head.
inline fn sluice_rate(head: Int) -> Int { 2 * head.isqrt() }
