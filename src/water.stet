// The model's plumbing: ponds, chambers, sluices, gates and the return pump. It knows nothing of
// boats or keepers. Only this module can move water or a gate, and it refuses any unsafe move.
//
// Volumes are in millilitres. Heights are in hundredths of a millimetre, which is how far one
// millilitre raises a chamber, so a chamber's volume is also its depth.
part proofs/water, proofs/no_deadlock

import ./figures { Length, bank, draught, millimetre, pump_rate, usual_depth, wide_open }
import ./layout { Layout }
import ./rules/pond { Flows, Joints, Pond, joint }

pub type Opening = u8 where it <= wide_open
pub type Side = upper | lower

// A chamber always has the sluice on one side drawn, and only the gate on that side can move. The
// other gate and sluice are shut, so there's no way to let the canal run straight through.
pub data Chamber { water: u16, side: Side, gate: Opening }

// Why a lock can't be turned, which is to start filling or emptying it.
pub type Refusal = not_ready | would_ground | would_flood

// Both lists start at the top. Chamber i is between pond i and pond i + 1.
pub type Waterway {
  pub readonly layout: Frozen<Layout>,
  pub readonly ponds: List<u32>,
  pub readonly chambers: List<Chamber>,
  pub readonly pumped: Int = 0,
} where chambers.size == layout.lifts.size and ponds.size == chambers.size + 1
  // No water appears or vanishes: there's always just what was poured in.
  claim volume(@ponds, @chambers) == (@layout.lengths.sum() + @chambers.size) * @layout.depth

  // A gate is only open while the water on both sides is level.
  claim every i in 0..@chambers.size { is_shut_or_level(@layout.value, @ponds, @chambers, i) }

  // Every pond is deep enough for a boat and within its banks, and every chamber is deep enough.
  claim every i in 0..@ponds.size {
    @layout.lengths[i] * draught <= @ponds[i] <= @layout.lengths[i] * bank
  }
  claim every i in 0..@chambers.size { @chambers[i].water >= draught }

  // This is why that stays true.
  claim is_safe(@layout.value, @ponds, @chambers)

spec fn volume(ponds: [u32], chambers: [Chamber]) -> Int {
  ponds.sum() + chambers.sum(chamber => Int(chamber.water))
}

spec fn has_same_gates(now: [Chamber], before: [Chamber]) -> Bool {
  now.size == before.size and every i in 0..now.size {
    now[i].gate == before[i].gate and now[i].side == before[i].side
  }
}

// How far the surface drops across a gate, times the length of the pond that it faces.
spec fn upper_drop(length: Int, above: Int, lift: Int, chamber: Chamber) -> Int {
  length * lift + above - length * Int(chamber.water)
}

spec fn lower_drop(chamber: Chamber, length: Int, below: Int) -> Int {
  length * Int(chamber.water) - below
}

// Level is within a hundredth of a millimetre.
spec fn is_shut_or_level(layout: Layout, ponds: [u32], chambers: [Chamber], i: Int) -> Bool {
  length = layout.lengths[if chambers[i].side is :upper { i } else { i + 1 }]
  drop = match chambers[i].side {
    :upper => upper_drop(length, ponds[i], layout.lifts[i], chambers[i])
    :lower => lower_drop(chambers[i], length, ponds[i + 1])
  }

  chambers[i].gate == 0 or -length <= drop <= length
}

spec fn is_safe(layout: Layout, ponds: [u32], chambers: [Chamber]) -> Bool {
  chambers.size == layout.lifts.size
    and ponds.size == chambers.size + 1
    and every i in 0..ponds.size {
      layout.lengths[i] * draught <= ponds[i] <= layout.lengths[i] * bank
    }
    and every i in 0..chambers.size { is_sound(layout, i, ponds[i], chambers[i], ponds[i + 1]) }
}

// The surface never steps up on the way down the canal, and the chamber can finish leveling with
// its pond without grounding a boat or flooding a bank.
spec fn is_sound(layout: Layout, lock: Int, above: Int, chamber: Chamber, below: Int) -> Bool {
  require 0 <= lock < layout.lifts.size

  (length_above, length_below) = (layout.lengths[lock], layout.lengths[lock + 1])
  upper_drop(length_above, above, layout.lifts[lock], chamber) >= 0
    and lower_drop(chamber, length_below, below) >= 0
    and match chamber.side {
      :upper => above + Int(chamber.water) - layout.lifts[lock] >= (length_above + 1) * draught
      :lower => below + Int(chamber.water) <= (length_below + 1) * bank
    }
}

pub spec fn Waterway.is_level_at(self, lock: Int, is_upper: Bool) -> Bool {
  require 0 <= lock < @chambers.size

  (above, below) = (@layout.lengths[lock], @layout.lengths[lock + 1])
  if is_upper {
    upper_drop(above, @ponds[lock], @layout.lifts[lock], @chambers[lock]) <= above
  } else {
    lower_drop(@chambers[lock], below, @ponds[lock + 1]) <= below
  }
}

// Says whether an emptying would flood the pond below, or a filling leave the one above too
// shallow.
pub spec fn Waterway.is_unsafe_to_turn(self, lock: Int, is_upper: Bool) -> Bool {
  require 0 <= lock < @chambers.size

  water = Int(@chambers[lock].water)
  if is_upper {
    @ponds[lock + 1] + water > (@layout.lengths[lock + 1] + 1) * bank
  } else {
    @ponds[lock] + water - @layout.lifts[lock] < (@layout.lengths[lock] + 1) * draught
  }
}

// The end ponds have the same stand-ins for their missing chambers as in the packed water.
pub spec fn Waterway.pond(self, n: Int) -> Pond {
  require 0 <= n < @ponds.size

  Pond {
    water: @ponds[n],
    chamber_above: if n > 0 { @chambers[n - 1].water } else { bank },
    chamber_below: if n < @chambers.size { @chambers[n].water } else { usual_depth },
  }
}

// Says that the water is what it was in `before`, a tick on. On the usual canal, that's by the rule
// that the packed water follows.
pub spec fn Waterway.follows(self, before: Waterway) -> Bool {
  @layout == before.layout
    and @pumped == before.pumped + (if before.is_pumping() { pump_rate } else { 0 })
    and (not @layout.is_usual() or every n in 0..@ponds.size { @pond(n) == before.next_pond(n) })
}

// Every chamber starts empty, which is level with the pond below, and with its gates shut.
pub fn Waterway.new(take layout: Layout) -> Waterway {
  empty = Chamber { water: u16(layout.depth), side: :lower, gate: 0 }
  Waterway {
    ponds: layout.lengths.map(length => u32(length * layout.depth)),
    chambers: List.filled(layout.lifts.size, empty),
    layout: Frozen.of(layout),
  }
}

// A depth, of whole millimetres, from which the locks can never all be short of water at once. Over
// the draught, a lock that's short holds less than its lift, together with the pond above it. Once
// the pump has stopped, the bottom pond holds little more than the top one.
pub fn ample_depth(layout: Layout) -> Int {
  most_when_dry = layout.lifts.sum() + layout.lifts[0] + 2 * pump_rate
  surface = layout.lengths.sum() + layout.lifts.size
  (draught + most_when_dry.ceil_div(surface)).round_up(millimetre)
}

// Lets a tick's worth of water through the pump, the sluices and the open gates.
pub fn Waterway.flow(edit self) {
  claim has_same_gates(@chambers, old @chambers)
  claim @follows(old self)
  claim if (old self).is_spent() { @is_spent() }

  if @is_pumping() {
    @ponds[@chambers.size] -= pump_rate
    @ponds[0] += pump_rate
    @pumped += pump_rate
  }

  spec pumped = Levels { layout: @layout.value, ponds: @ponds, chambers: @chambers }
  run_sluices(@layout.value, edit @ponds, edit @chambers)
  spec sluiced_levels = Levels { layout: @layout.value, ponds: @ponds, chambers: @chambers }
  level_open_gates(@layout.value, edit @ponds, edit @chambers)
  prove if (old self).is_spent() { @ponds == old @ponds and @chambers == old @chambers } by {
    spent_water_stays(old self, pumped, :sluice)
    spent_water_stays(old self, sluiced_levels, :gate)
  }

  prove every n in 0..@ponds.size {
    if @layout.is_usual() { @pond(n) == (old self).next_pond(n) }
  } by {
    passes_make_the_flows(old self, pumped, sluiced_levels, n - 1)
    passes_make_the_flows(old self, pumped, sluiced_levels, n)
    passes_make_the_flows(old self, pumped, sluiced_levels, n + 1)
  }
}

// The pump runs whenever the bottom pond is deeper than the top one, and stops short of
// overshooting.
pub fn Waterway.is_pumping(self) -> Bool {
  Int(@ponds[@chambers.size]) - Int(@ponds[0]) >= 2 * pump_rate
}

// A pond's depth, rounded down.
pub fn Waterway.depth(self, pond: Size) -> Int { Int(@ponds[pond]) / @layout.lengths[pond] }

// Says whether the water is level across the gate that can move.
pub inline fn Waterway.is_level(self, lock: Size) -> Bool {
  head_at(@layout.value, @ponds, @chambers, lock).is_level()
}

// Swings the gate one step further open, if the water is level.
pub inline fn Waterway.open_gate(edit self, lock: Size) {
  if @is_level(lock) and @chambers[lock].gate < wide_open { @chambers[lock].gate += 1 }
}

// Swings the gate one step further shut.
pub inline fn Waterway.close_gate(edit self, lock: Size) {
  if @chambers[lock].gate > 0 { @chambers[lock].gate -= 1 }
}

// Looks at where the water would settle if the lock were turned now. Nothing but this lock draws
// from the pond above or feeds the pond below, so a turn that's safe to start is safe to finish.
pub fn Waterway.refusal(self, lock: Size) -> Refusal? {
  chamber = @chambers[lock]
  if chamber.gate > 0 or not @is_level(lock) { return :not_ready }
  match chamber.side {
    :lower => {
      shared = Int(@ponds[lock]) + Int(chamber.water) - @layout.lifts[lock]
      if shared < (@layout.lengths[lock] + 1) * draught { :would_ground } else { none }
    }
    :upper => {
      shared = Int(@ponds[lock + 1]) + Int(chamber.water)
      if shared > (@layout.lengths[lock + 1] + 1) * bank { :would_flood } else { none }
    }
  }
}

// Starts filling an empty lock or emptying a full one, unless that's refused.
pub fn Waterway.turn(edit self, lock: Size) -> Bool {
  // A filling is never started that would leave the pond too shallow once the two were level, and
  // one that wouldn't is always started if the lock is ready.
  claim if old @chambers[lock].side is :lower {
    shared = old @ponds[lock] + (Int(old @chambers[lock].water) - @layout.lifts[lock])
    settled = shared / (@layout.lengths[lock] + 1)
    result == (old @chambers[lock].gate == 0 and old @is_level(lock) and settled >= draught)
  }

  claim result or self == old self

  if @refusal(lock) is not none { return false }
  @chambers[lock].side = if @chambers[lock].side is :upper { :lower } else { :upper }
  true
}

inline fn run_sluices(layout: Layout, edit ponds: [u32], edit chambers: [Chamber]) {
  spec before = Levels { layout, ponds: old ponds, chambers: old chambers }
  require chambers.size == layout.lifts.size and ponds.size == chambers.size + 1
  proved require is_safe(layout, ponds, chambers) and are_open_pairs_level(layout, ponds, chambers)
  claim is_safe(layout, ponds, chambers) and are_open_pairs_level(layout, ponds, chambers)
  claim volume(ponds, chambers) == volume(old ponds, old chambers)
  claim has_same_gates(chambers, old chambers)
  claim has_passed(ponds, chambers, before, :sluice, chambers.size)
  claim never panics

  for lock in 0..chambers.size {
    invariant is_safe(layout, ponds, chambers) and are_open_pairs_level(layout, ponds, chambers)

    // Whatever leaves one side of a lock goes into the other.
    invariant volume(ponds, chambers) == volume(old ponds, old chambers)
    invariant has_passed(ponds, chambers, before, :sluice, lock)

    if chambers[lock].gate > 0 { continue }
    head = head_at(layout, ponds, chambers, lock)
    if not head.is_level() {
      flow = min(head.sluice_rate(), head.amount_to_level())
      prove flow == before.filled(:sluice, lock) + before.emptied(:sluice, lock)
      proof flow_is_safe(layout, lock, ponds[lock], chambers[lock], ponds[lock + 1], flow)
      pass_down(edit ponds, edit chambers, lock, flow)
      prove is_sound(layout, lock, ponds[lock], chambers[lock], ponds[lock + 1])
    }
  }
}

// An open gate makes one body of water, so its chamber follows whatever the pond has just done.
inline fn level_open_gates(layout: Layout, edit ponds: [u32], edit chambers: [Chamber]) {
  spec before = Levels { layout, ponds: old ponds, chambers: old chambers }
  require chambers.size == layout.lifts.size and ponds.size == chambers.size + 1
  proved require is_safe(layout, ponds, chambers) and are_open_pairs_level(layout, ponds, chambers)
  claim is_safe(layout, ponds, chambers)
  claim every i in 0..chambers.size { is_shut_or_level(layout, ponds, chambers, i) }
  claim volume(ponds, chambers) == volume(old ponds, old chambers)
  claim has_same_gates(chambers, old chambers)
  claim has_passed(ponds, chambers, before, :gate, chambers.size)
  claim never panics

  for lock in 0..chambers.size {
    invariant is_safe(layout, ponds, chambers) and are_open_pairs_level(layout, ponds, chambers)

    // Whatever leaves one side of a lock goes into the other.
    invariant volume(ponds, chambers) == volume(old ponds, old chambers)
    invariant has_same_gates(chambers, old chambers)
    invariant has_passed(ponds, chambers, before, :gate, lock)

    // The gates that have been visited stay level, as a later one never moves their pond.
    invariant every i in 0..lock { is_shut_or_level(layout, ponds, chambers, i) }

    if chambers[lock].gate > 0 {
      head = head_at(layout, ponds, chambers, lock)
      if not head.is_level() {
        pass_down(edit ponds, edit chambers, lock, head.amount_to_level())
      }
    }
  }
}

// A pond with an open gate at each end has no sluice running, so leveling one can't upset the
// other.
spec fn are_open_pairs_level(layout: Layout, ponds: [u32], chambers: [Chamber]) -> Bool {
  every i in 1..chambers.size {
    (first, second) = (chambers[i - 1], chambers[i])
    if first.side is :lower and first.gate > 0 and second.side is :upper and second.gate > 0 {
      is_shut_or_level(layout, ponds, chambers, i - 1)
        and is_shut_or_level(layout, ponds, chambers, i)
    }
  }
}

// The surface drops by `drop / length` across a sluice, where `length` is that of its pond. The two
// are kept apart so that the drop is exact.
data Head { drop: Int, length: Length }

inline fn head_at(layout: Layout, ponds: [u32], chambers: [Chamber], lock: Size) -> Head {
  water = Int(chambers[lock].water)
  match chambers[lock].side {
    :upper => {
      length = layout.lengths[lock]
      Head { drop: Int(ponds[lock]) + length * (layout.lifts[lock] - water), length }
    }
    :lower => {
      length = layout.lengths[lock + 1]
      Head { drop: length * water - Int(ponds[lock + 1]), length }
    }
  }
}

// Moves water downhill, on the side where the sluice is drawn.
inline fn pass_down(edit ponds: [u32], edit chambers: [Chamber], lock: Size, amount: Int) {
  match chambers[lock].side {
    :upper => {
      ponds[lock] -= u32(amount)
      chambers[lock].water += u16(amount)
    }
    :lower => {
      chambers[lock].water -= u16(amount)
      ponds[lock + 1] += u32(amount)
    }
  }
}

inline fn Head.is_level(self) -> Bool { @drop <= @length }

// Each millilitre takes `length` off the drop on the chamber's side, and 1 on the pond's.
inline fn Head.amount_to_level(self) -> Int { @drop / (@length + 1) }

// Torricelli's law: the flow through an opening goes by the square root of the head. This is 600
// times the drop in millimetres, and rounding that down doesn't change its rounded root.
inline fn Head.sluice_rate(self) -> Int { 2 * (6 * @drop / @length).isqrt() }
