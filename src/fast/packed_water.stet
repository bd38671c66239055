// The same water as in water.stet, moved 32 ponds at a time. It isn't told why a sluice or a gate
// is as it is, and leaves it to its caller to refuse an unsafe move.
import masks
import ../water { bank, draught, lift, pond_area, pump_rate, usual_depth }
import ./lock_set { LockCount, LockSet, for_each_bit, word_bits, word_count }
import ./sluice { amount_to_level, greatest_head, sluice_flow }

const row_size = word_bits

type Row = [u16; row_size]

// How often rows with nothing to do are put to sleep.
const ticks_between_naps = 100

// A row of ponds, each with what it can exchange water with, so that its lane needs no other to
// work out its flows. Every chamber is therefore here twice. The heads are those of water.stet.
data Ponds {
  water: Row = [pond_area * usual_depth; row_size],
  chamber_above: Row = [usual_depth; row_size],
  chamber_below: Row = [usual_depth; row_size],
  head_in: Row = [0; row_size],
  head_out: Row = [pond_area * lift; row_size],
  // What's to pass in the next tick.
  inflow: Row = [0; row_size],
  outflow: Row = [0; row_size],
}

// The locks whose upper sluice is drawn, and those whose gate isn't shut.
pub data Settings { upper: LockSet, open: LockSet }

// What each lock's keeper can see of the water, across the drawn sluice and at the far gate.
pub data Gauges { is_level: LockSet, is_unsafe_to_turn: LockSet }

// Between ticks, the next one has already been begun: the pump has run, and the flows through the
// sluices and gates have been planned.
pub type PackedWater {
  // Pond n is in row n / 32 + 1. The rows on either side of those are never worked, and the ponds
  // past the end have locks that are never turned.
  rows: [Ponds; word_count + 2],
  planned_for: Settings = Settings { upper: LockSet {}, open: LockSet {} },
  soundings: Soundings = Soundings {},
  // The locks whose sluices can run without disturbing a row that's asleep.
  served: LockSet = LockSet {},
  end_locks: LockSet,
  // Rows where the water is still are skipped. Bit n is set if row n + 1 is worked.
  awake_rows: u32 = 0,
  ticks_to_next_nap: Int = 0,
  lock_count: LockCount,
  pub readonly is_pumping: Bool = false,
  pub readonly pumped: Int = 0,
}

// The ponds that are level with each of their chambers, and too shallow or too deep to share with
// them.
data Soundings {
  level_in: LockSet = LockSet {}.others(),
  level_out: LockSet = LockSet {},
  dry: LockSet = LockSet {},
  full: LockSet = LockSet {},
}

pub fn PackedWater.new(lock_count: LockCount) -> PackedWater {
  var rows = [Ponds {}; word_count + 2]

  // The top pond has no chamber above it. This stand-in is too high for its head to go negative.
  rows[1].chamber_above[0] = bank
  rows[1].head_in[0] = pond_area * (bank - usual_depth)
  PackedWater { rows, lock_count, end_locks: LockSet.only(0).plus(LockSet.only(lock_count - 1)) }
}

// Lets a tick's worth of water through, as `Waterway.flow` does. It then plans the next tick on a
// guess at the settings, so that the processor can do that while it's still working the locks.
pub inline fn PackedWater.flow(edit self, guess: Settings) -> Gauges {
  upper = copy @planned_for.upper
  soundings = @move_water()
  if @is_pumping { @pumped += pump_rate }

  bottom = @rows[@row_count()].water[@lock_count % row_size]
  @is_pumping = Int(bottom) - Int(@rows[1].water[0]) >= 2 * pump_rate
  if @is_pumping {
    @rows[@row_count()].add_water(@lock_count % row_size, u16.wrap(-pump_rate))
    @rows[1].add_water(0, pump_rate)
  }

  @plan(guess)
  @soundings = soundings
  Gauges {
    is_level: upper.choose(soundings.level_out, soundings.level_in.moved_up()),
    is_unsafe_to_turn: upper.choose(soundings.full.moved_up(), soundings.dry),
  }
}

// Says how the locks have really been set for the next flow, and has to be called before each but
// the first. `running` has those that aren't level.
pub inline fn PackedWater.set(edit self, settings: Settings, running: LockSet) {
  disturbed = if @is_pumping { running.plus(@end_locks) } else { running }
  wrong = @planned_for.upper.toggled(settings.upper).plus(@planned_for.open.toggled(settings.open))
  @ticks_to_next_nap -= 1
  if @ticks_to_next_nap < 0 or not wrong.plus(disturbed.minus(@served)).is_empty() {
    @plan_again(settings, disturbed)
  }
}

inline fn PackedWater.row_count(self) -> Int { @lock_count / row_size + 1 }

inline fn PackedWater.plan(edit self, settings: Settings) {
  // These say which way each pond is joined to the locks at its ends.
  (upper, open) = (settings.upper, settings.open)
  (shut_in, open_in) = (upper.plus(open).others().moved_down(), open.minus(upper).moved_down())
  shut_out = upper.minus(open)
  awake_rows = @awake_rows
  for r in 0..@row_count() {
    if not has_bit(awake_rows, r) { continue }
    @rows[r + 1].find_flows(shut_in.words[r], open_in.words[r], upper.words[r], shut_out.words[r])
  }

  @planned_for = settings
}

simd fn PackedWater.plan_again(edit self, settings: Settings, disturbed: LockSet) {
  if @ticks_to_next_nap < 0 or not disturbed.minus(@served).is_empty() { @wake_rows(disturbed) }
  @plan(settings)
}

// The soundings are returned and not stored, since a load of a set waits for any stores to parts of
// it, and the caller has other work to do first.
inline fn PackedWater.move_water(edit self) -> Soundings {
  var soundings = @soundings, highest = [u16(0); row_size]
  awake_rows = @awake_rows
  for r in 0..@row_count() {
    if not has_bit(awake_rows, r) { continue }
    (from_above, from_below) = (copy @rows[r].outflow, copy @rows[r + 2].inflow)
    ponds = @rows[r + 1].after_flows(from_above[row_size - 1], from_below[0])
    @rows[r + 1].store(ponds)
    soundings.take_row(r, ponds)
    for k in 0..row_size {
      highest[k] = max(max(highest[k], ponds.water[k]), max(ponds.head_in[k], ponds.head_out[k]))
    }
  }

  // This is the overflow check for all of the wrapping sums in this file. Nothing changes by as
  // much as 5,000 in a tick, so it would land above this limit on its way off either end of a u16.
  if masks.bitmask_x32(k => highest[k] > greatest_head) != 0 { panic("the water is out of range") }
  soundings
}

inline fn Soundings.take_row(edit self, r: Size, ponds: Ponds) {
  @level_in.words[r] = masks.bitmask_x32(k => ponds.head_in[k] <= pond_area)
  @level_out.words[r] = masks.bitmask_x32(k => ponds.head_out[k] <= pond_area)
  @dry.words[r] = masks.bitmask_x32(k => {
    ponds.water[k] +% ponds.chamber_below[k] < (pond_area + 1) * draught + lift
  })

  @full.words[r] = masks.bitmask_x32(k => {
    ponds.water[k] +% ponds.chamber_above[k] > (pond_area + 1) * bank
  })
}

// A sluice moves a pond, any chamber that's open to that pond, and so the heads in the ponds
// beyond. For lock n, that's within ponds n - 1 to n + 2.
inline fn PackedWater.wake_rows(edit self, disturbed: LockSet) {
  below = disturbed.moved_down()
  var awake =
    disturbed.plus(disturbed.moved_up()).plus(below).plus(below.moved_down()).words_in_use()
  if @ticks_to_next_nap < 0 {
    @ticks_to_next_nap = ticks_between_naps
  } else {
    awake |= @awake_rows
  }

  for_each_bit(@awake_rows & ~awake, r => @rows[r + 1].stop_flows())

  // The rows beyond the ends count as awake.
  neighbors = (awake << 1) | 1 | (1 << (word_count + 1))
  @served = LockSet.by_word(k => {
    first_lock: u32 = if has_bit(neighbors, k) { 0 } else { 1 }
    last_two: u32 = if has_bit(neighbors, k + 2) { 0 } else { 3 << (word_bits - 2) }
    if has_bit(awake, k) { ~(first_lock | last_two) } else { 0 }
  })

  @awake_rows = awake
}

inline fn Ponds.stop_flows(edit self) { (@inflow, @outflow) = ([0; row_size], [0; row_size]) }

// This stores whole rows, as the processor is slow to load one after a store to part of it.
inline fn Ponds.add_water(edit self, lane: Int, amount: u16) {
  var water = @water, head_in = @head_in, head_out = @head_out
  at = u16(lane)
  for k in 0..row_size {
    added = if u16(k) == at { amount } else { 0 }
    water[k] +%= added
    head_in[k] -%= added
    head_out[k] +%= added
  }

  (@water, @head_in, @head_out) = (water, head_in, head_out)
}

// Each pond takes its turns in the plain canal's order: the sluice into it, the sluice out of it,
// and then any open gate. If both gates are open the pond is already level, and nothing moves.
inline fn Ponds.find_flows(edit self, shut_in: u32, open_in: u32, any_out: u32, shut_out: u32) {
  var inflow = [u16(0); row_size], outflow = [u16(0); row_size]
  (head_in, head_out) = (copy @head_in, copy @head_out)
  for k in 0..row_size {
    sluiced = sluice_flow(head_in[k])
    inflow[k] = if has_bit(shut_in, k) { sluiced } else { 0 }
  }

  for k in 0..row_size {
    head = head_out[k] +% inflow[k]
    most = if has_bit(any_out, k) { amount_to_level(head) } else { 0 }
    outflow[k] = if has_bit(shut_out, k) { sluice_flow(head) } else { most }
  }

  for k in 0..row_size {
    inflow[k] = if has_bit(open_in, k) {
      amount_to_level(head_in[k] +% outflow[k])
    } else {
      inflow[k]
    }
  }

  (@inflow, @outflow) = (inflow, outflow)
}

inline fn has_bit(bits: u32, k: masks.Lane32) -> Bool { (bits >> k) & 1 != 0 }

// The arguments are the flows out of the pond before this row, and into the pond after it.
inline fn Ponds.after_flows(self, outflow_before: u16, inflow_after: u16) -> Ponds {
  var next = copy self, filling = [u16(0); row_size], emptying = [u16(0); row_size]
  for k in 0..row_size {
    filling[k] = if k == 0 { outflow_before } else { next.outflow[k - 1] }
  }

  for k in 0..row_size {
    emptying[k] = if k == row_size - 1 { inflow_after } else { next.inflow[k + 1] }
  }

  for k in 0..row_size {
    next.water[k] = next.water[k] +% next.inflow[k] -% next.outflow[k]
    next.chamber_above[k] = next.chamber_above[k] -% next.inflow[k] +% filling[k]
    next.chamber_below[k] = next.chamber_below[k] +% next.outflow[k] -% emptying[k]
    next.head_in[k] = pond_area *% next.chamber_above[k] -% next.water[k]
    next.head_out[k] = next.water[k] +% pond_area * lift -% pond_area *% next.chamber_below[k]
  }

  next
}

inline fn Ponds.store(edit self, ponds: Ponds) {
  (@water, @chamber_above, @chamber_below) = (ponds.water, ponds.chamber_above, ponds.chamber_below)
  (@head_in, @head_out) = (ponds.head_in, ponds.head_out)
}
