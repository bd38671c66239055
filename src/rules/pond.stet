// What happens to one pond in a tick, in exact arithmetic. It's only for proofs, and only for a
// pond of the usual length between locks of the usual lift, since that's all that the fast copy
// has.
import ../figures { bank, draught, usual_depth, usual_length, usual_lift }

// No head can be greater than from a brimming pond to the shallowest chamber below it.
pub const greatest_head = usual_length * (usual_lift + bank - draught)

// No sluice passes more than this in a tick. It can add that much to the head at the next one.
pub const greatest_flow = 500

// What passes a sluice in a tick.
pub spec fn sluiced(head: Int) -> Int {
  opaque

  claim 0 <= result <= greatest_flow and 7 * result <= max(head, 0)

  if 0 <= head <= greatest_head + greatest_flow { min(2 * head.isqrt(), head / 7) } else { 0 }
}

// A sluice takes at least this many ticks to level a head. Each limit is the least from which a
// tick's flow can't get below the one before, whatever a neighbor adds.
pub spec fn ticks_to_level(head: Int) -> Int {
  opaque

  match head {
    ..=6 => 0
    7..=202 => 1
    203..=510 => 2
    511..=930 => 3
    931..=1462 => 4
    1463..=2092 => 5
    2093..=2834 => 6
    2835..=3674 => 7
    3675..=4626 => 8
    4627..=5676 => 9
    5677..=6824 => 10
    6825..=8070 => 11
    8071..=9428 => 12
    9429..=10884 => 13
    10885..=12438 => 14
    else => 15
  }
}

pub proof fn heads_fall_slowly(head: Int, added: Int) {
  require 0 <= head <= greatest_head, 0 <= added <= greatest_flow
  claim ticks_to_level(head + added - 7 * sluiced(head + added)) >= ticks_to_level(head) - 1
}

// A pond, and the water in the chambers at its ends.
pub spec data Pond { water: Int, chamber_above: Int, chamber_below: Int }

// How far the surface drops into the pond and out of it, times `usual_length`.
pub spec fn Pond.head_in(self) -> Int { usual_length * @chamber_above - @water }
pub spec fn Pond.head_out(self) -> Int { @water + usual_length * (usual_lift - @chamber_below) }

pub spec fn Pond.plus(self, water: Int) -> Pond { Pond { ..self, water: @water + water } }

// Says whether a filling from this pond would leave it too shallow, or an emptying too deep.
pub spec fn Pond.is_dry(self) -> Bool {
  @water + @chamber_below - usual_lift < (usual_length + 1) * draught
}

pub spec fn Pond.is_full(self) -> Bool { @water + @chamber_above > (usual_length + 1) * bank }

pub spec fn untouched() -> Pond {
  Pond { water: usual_length * usual_depth, chamber_above: usual_depth, chamber_below: usual_depth }
}

// How a pond is joined to the chamber at one end.
pub type Joint = apart | sluice | gate

pub spec data Joints { inlet: Joint = :apart, outlet: Joint = :apart }

pub spec fn joint(is_drawn: Bool, is_open: Bool) -> Joint {
  if not is_drawn { :apart } else if is_open { :gate } else { :sluice }
}

// The pond is within its depths, the surface never steps up, and both chambers can finish leveling.
pub spec fn Pond.is_sound(self, joints: Joints) -> Bool {
  usual_length * draught <= @water <= usual_length * bank
    and @chamber_above <= usual_lift + bank
    and @chamber_below >= draught
    and @head_in() >= 0
    and @head_out() >= 0
    and (joints.inlet is :apart or not @is_full())
    and (joints.outlet is :apart or not @is_dry())
}

// No open gate has a greater head across it than this.
pub spec fn Pond.has_gates_within(self, joints: Joints, head: Int) -> Bool {
  (joints.inlet is not :gate or @head_in() <= head)
    and (joints.outlet is not :gate or @head_out() <= head)
}

pub spec data Flows { inflow: Int = 0, outflow: Int = 0 }

// The pond takes its turns in the real canal's order.
pub spec fn Pond.flows(self, joints: Joints) -> Flows {
  sluiced_in = if joints.inlet is :sluice { sluiced(@head_in()) } else { 0 }
  outflow = match joints.outlet {
    :apart => 0
    :sluice => sluiced(@head_out() + sluiced_in)
    :gate => (@head_out() + sluiced_in) / 7
  }

  inflow = if joints.inlet is :gate { (@head_in() + outflow) / 7 } else { sluiced_in }
  Flows { inflow, outflow }
}

// `filling` goes into the chamber above, and `emptying` comes out of the one below.
pub spec fn Pond.after(self, flows: Flows, filling: Int, emptying: Int) -> Pond {
  Pond {
    water: @water + flows.inflow - flows.outflow,
    chamber_above: @chamber_above - flows.inflow + filling,
    chamber_below: @chamber_below + flows.outflow - emptying,
  }
}

// All five of the numbers that are stored for it fit in 16 bits.
pub spec fn Pond.fits(self) -> Bool {
  0 <= @water <= usual_length * bank
    and 0 <= @chamber_above <= usual_lift + bank
    and 0 <= @chamber_below <= usual_lift + bank
    and 0 <= @head_in() <= greatest_head
    and 0 <= @head_out() <= greatest_head
}
