// What happens at one lock in a tick. It's only for proofs.
import ../canal { Heading, Stage }
import ../figures { capacity, passage_ticks, wide_open }

// The lock that a boat goes through before this one.
pub spec fn lock_before(lock: Int, heading: Heading) -> Int {
  if heading is :down { lock - 1 } else { lock + 1 }
}

// `passing` is the ticks until the boat in the gateway is clear of it.
pub spec data Works { stage: Stage, is_upper: Bool, gate: Int, aboard: Int, passing: Int }

// What the lock finds once the tick's water has flowed, and its boats have moved along the ponds.
pub spec data Sight { has_boat_at_gate: Bool, is_level: Bool, is_unsafe_to_turn: Bool }

pub spec fn Works.is_in_order(self) -> Bool {
  0 <= @gate <= wide_open
    and 0 <= @aboard <= capacity
    and 0 <= @passing < passage_ticks
    and (@passing == 0 or (@gate == wide_open and @aboard > 0))
    and match @stage {
      :resting => @aboard == 0
      :loading => true
      :turning => @gate == 0
      :unloading => @aboard > 0
    }
}

spec fn Works.is_admitting(self, sight: Sight) -> Bool {
  @stage is :loading and @passing == 0 and @aboard < capacity and sight.has_boat_at_gate
}

// A boat counts as aboard from the start of its passage in, to the end of its passage out.
pub spec fn Works.takes_boat(self, sight: Sight) -> Bool {
  @is_admitting(sight) and @gate == wide_open
}

pub spec fn Works.lets_boat_out(self) -> Bool { @stage is :unloading and @passing == 1 }

// Says which way the boats aboard are going.
pub spec fn Works.is_bound_up(self) -> Bool { @is_upper != (@stage is :loading) }

pub spec fn Works.next(self, sight: Sight) -> Works {
  if @lets_boat_out() {
    stage: Stage = if @aboard == 1 { :resting } else { :unloading }
    return Works { ..self, stage, aboard: @aboard - 1, passing: 0 }
  }

  if @passing > 0 { return Works { ..self, passing: @passing - 1 } }
  if @stage is :unloading or @is_admitting(sight) {
    if @gate < wide_open { return Works { ..self, gate: @gate + Int(sight.is_level) } }
    aboard = @aboard + Int(@takes_boat(sight))
    return Works { ..self, aboard, passing: passage_ticks - 1 }
  }

  match @stage {
    :loading if @gate > 0 => Works { ..self, gate: @gate - 1 }
    :loading if sight.is_level and not sight.is_unsafe_to_turn => Works {
      ..self,
      stage: :turning,
      is_upper: not @is_upper,
    }
    :turning if sight.is_level => Works {
      ..self,
      stage: if @aboard > 0 { :unloading } else { :resting },
    }
    else => self
  }
}
