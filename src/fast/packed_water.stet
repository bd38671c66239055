// The same water as in water.stet, moved 32 ponds at a time. It isn't told why a sluice or a gate
// is as it is, and its caller has to prove that it makes no unsafe move.
//
// The sums wrap, so that they need no guards. Each result that's used is proved to be the exact one
// of rules/pond.stet, in the rows that are skipped too.
part proofs/packed_water

import masks
import ../figures { LockCount, bank, draught, pump_rate, usual_depth, usual_length, usual_lift }
import ../water { Waterway }
import ./lock_set { LockSet, word_bits, word_count }
import ../rules/pond {
  Flows, Joint, Joints, Pond, heads_fall_slowly, joint, sluiced, ticks_to_level, untouched,
}
import ./sluice { amount_to_level, sluice_flow }

const row_size = word_bits

// Each lane of each row is a pond, though some may be past the end of the canal.
const pond_count = row_size * word_count

type Row = [u16; row_size]

// How often rows with nothing to do are put to sleep.
const ticks_between_naps = 100

// A row of ponds, each with what it can exchange water with, so that its lane needs no other to
// work out its flows. Every chamber is therefore here twice. The heads are those of water.stet.
data Ponds {
  water: Row = [usual_length * usual_depth; row_size],
  chamber_above: Row = [usual_depth; row_size],
  chamber_below: Row = [usual_depth; row_size],
  head_in: Row = [0; row_size],
  head_out: Row = [usual_length * usual_lift; row_size],
  // What's to pass in the next tick.
  inflow: Row = [0; row_size],
  outflow: Row = [0; row_size],
}

// The locks whose upper sluice is drawn, and those whose gate isn't shut.
pub data Settings { upper: LockSet, open: LockSet }

pub spec fn Settings.joint(self, lock: Int, is_upper: Bool) -> Joint {
  joint(lock >= 0 and @upper.contains(lock) == is_upper, @open.contains(lock))
}

pub spec fn Settings.joints(self, pond: Int) -> Joints {
  Joints { inlet: @joint(pond - 1, false), outlet: @joint(pond, true) }
}

// What each lock's keeper can see of the water, across the drawn sluice and at the far gate.
pub data Gauges { is_level: LockSet, is_unsafe_to_turn: LockSet }

// Between ticks, the next one has already been begun: the pump has run, and the flows through the
// sluices and gates have been planned.
pub type PackedWater {
  // Pond n is in row n / 32 + 1. The rows on either side of those are never worked, and the ponds
  // past the end have locks that are never turned.
  rows: [Ponds; word_count + 2],
  planned_for: Settings = Settings { upper: LockSet.empty(), open: LockSet.empty() },
  soundings: Soundings = Soundings {},
  // The locks whose sluices can run without disturbing a row that's asleep.
  served: LockSet = LockSet.empty(),
  end_locks: LockSet,
  // Rows where the water is still are skipped. Bit n is set if row n + 1 is worked.
  awake_rows: u32 = 0,
  ticks_to_next_nap: Int = 0,
  pub readonly lock_count: LockCount,
  pub readonly is_pumping: Bool = false,
  pub readonly pumped: Int = 0,
}

// The ponds that are level with each of their chambers, and too shallow or too deep to share with
// them.
data Soundings {
  level_in: LockSet = LockSet.empty().others(),
  level_out: LockSet = LockSet.empty(),
  dry: LockSet = LockSet.empty(),
  full: LockSet = LockSet.empty(),
}

// A pond as the last tick left it, before the pump ran for the next.
pub spec fn PackedWater.pond(self, n: Int) -> Pond { @stored(n).pond.plus(-@pumped_into(n)) }

// All the water in this many ponds from the top, and in the chambers below them.
pub spec fn PackedWater.water_above(self, count: Int) -> Int {
  range_list(0, count).sum(n => @pond(n).water + @pond(n).chamber_below)
}

pub spec fn PackedWater.volume(self) -> Int { @water_above(@lock_count) + @pond(@lock_count).water }

// The drop in the surface across one of a lock's gates.
pub spec fn PackedWater.head(self, lock: Int, is_upper: Bool) -> Int {
  if is_upper { @pond(lock).head_out() } else { @pond(lock + 1).head_in() }
}

pub spec fn PackedWater.is_unsafe_to_turn(self, lock: Int, is_upper: Bool) -> Bool {
  if is_upper { @pond(lock + 1).is_full() } else { @pond(lock).is_dry() }
}

// Each pond is sound, and level with any chamber that's open to it.
pub spec fn PackedWater.is_safe(self, settings: Settings) -> Bool {
  (every n in 0..=@lock_count {
    @pond(n).is_sound(settings.joints(n))
      and @pond(n).has_gates_within(settings.joints(n), usual_length)
  })
    and (every n in 0..@lock_count { @pond(n).chamber_below == @pond(n + 1).chamber_above })
    and every n: Int {
      n < @lock_count or not (settings.upper.contains(n) or settings.open.contains(n))
    }
}

// A lock has to be level to turn or to open, and it only turns if it's shut and that's safe.
pub spec fn may_change(water: PackedWater, from: Settings, to: Settings, lock: Int) -> Bool {
  is_upper = from.upper.contains(lock)
  is_level = lock < water.lock_count and water.head(lock, is_upper) <= usual_length
  if to.upper.contains(lock) != is_upper {
    is_level and not to.open.contains(lock) and not water.is_unsafe_to_turn(lock, is_upper)
  } else {
    is_level or from.open.contains(lock) or not to.open.contains(lock)
  }
}

pub fn PackedWater.new(lock_count: LockCount) -> PackedWater {
  claim result.lock_count == lock_count and result.pumped == 0
  claim every n in 1..=lock_count { result.pond(n) == untouched() }
  claim result.pond(0) == Pond { ..untouched(), chamber_above: bank }
  claim result.volume() == ((lock_count + 1) * usual_length + lock_count) * usual_depth
  claim result.is_set_for(result.settings())
  claim every n: Int {
    not result.settings().upper.contains(n) and not result.settings().open.contains(n)
  }

  var rows = [Ponds {}; word_count + 2]

  // The top pond has no chamber above it. This stand-in is too high for its head to go negative.
  rows[1].chamber_above[0] = bank
  rows[1].head_in[0] = usual_length * (bank - usual_depth)
  end_locks = LockSet.only(0).plus(LockSet.only(lock_count - 1))
  water = PackedWater { rows, lock_count, end_locks }
  prove every n in 0..=pond_count {
    water.stored(n)
      == exactly(if n == 0 { Pond { ..untouched(), chamber_above: bank } } else { untouched() })
  }

  prove every n in -1..=pond_count { water.flows(n) == Flows {} }

  water
}

// Lets a tick's worth of water through, as `Waterway.flow` does. It then plans the next tick on a
// guess at the settings, so that the processor can do that while it's still working the locks.
pub inline fn PackedWater.flow(edit self, guess: Settings) -> Gauges {
  spec settings = (old self).settings()
  proved require @is_set_for(settings) and @is_safe(settings)
  claim @lock_count == old @lock_count and @is_in_order() and @is_safe(settings)
  claim @volume() == (old self).volume()
  claim every n in 0..=@lock_count { @pond(n) == (old self).next_pond(n) }
  claim @pumped == old @pumped + if old @is_pumping { pump_rate } else { 0 }
  claim every n in 0..@lock_count {
    is_upper = settings.upper.contains(n)
    result.is_level.contains(n) == (@head(n, is_upper) <= usual_length)
      and result.is_unsafe_to_turn.contains(n) == @is_unsafe_to_turn(n, is_upper)
  }

  upper = copy @planned_for.upper
  spec before = self
  proof next_ponds_are_safe(before)
  soundings = @move_water()
  prove every n in 0..=pond_count { @stored(n) == exactly(before.next_pond(n)) }
  if @is_pumping { @pumped += pump_rate }

  @run_pump()
  @plan(guess)
  @soundings = soundings
  proof no_water_is_lost(before, self, @lock_count)
  Gauges {
    is_level: upper.choose(soundings.level_out, soundings.level_in.moved_up()),
    is_unsafe_to_turn: upper.choose(soundings.full.moved_up(), soundings.dry),
  }
}

inline fn PackedWater.run_pump(edit self) {
  spec top = (old self).stored(0).pond
  spec last = (old self).stored(old @lock_count).pond
  proved require every n in 0..=pond_count { @stored(n).is_exact() }
  proved require top.is_sound(Joints {}) and top.chamber_above == bank
  proved require last.is_sound(Joints {}) and last.chamber_below == usual_depth
  claim self == PackedWater { ..old self, rows: @rows, is_pumping: @is_pumping }
  claim @is_pumping == (last.water - top.water >= 2 * pump_rate)
  claim every n in 0..=pond_count {
    @stored(n) == exactly((old self).stored(n).pond.plus(@pumped_into(n)))
  }

  claim every n in -1..=pond_count { @flows(n) == (old self).flows(n) }
  claim never panics

  bottom = @rows[@row_count()].water[@lock_count % row_size]
  @is_pumping = Int(bottom) - Int(@rows[1].water[0]) >= 2 * pump_rate
  if @is_pumping {
    @rows[@row_count()].add_water(@lock_count % row_size, -pump_rate)
    @rows[1].add_water(0, pump_rate)
  }
}

// Says how the locks have really been set for the next flow, and has to be called before each but
// the first. `running` has those that aren't level.
pub inline fn PackedWater.set(edit self, settings: Settings, running: LockSet) {
  proved require @is_in_order() and @is_safe(settings)
  proved require every n in 0..@lock_count {
    running.contains(n) or @head(n, settings.upper.contains(n)) <= usual_length
  }

  claim @lock_count == old @lock_count and @pumped == old @pumped and @is_set_for(settings)
  claim every n in 0..=pond_count { @pond(n) == (old self).pond(n) }
  claim @volume() == (old self).volume() and @is_safe(@settings())

  disturbed = if @is_pumping { running.plus(@end_locks) } else { running }
  wrong = @planned_for.upper.toggled(settings.upper).plus(@planned_for.open.toggled(settings.open))
  @ticks_to_next_nap -= 1
  if @ticks_to_next_nap < 0 or not wrong.plus(disturbed.minus(@served)).is_empty() {
    @plan_again(settings, disturbed)
  }
}

inline fn PackedWater.row_count(self) -> Int { @lock_count / row_size + 1 }

inline fn PackedWater.plan(edit self, settings: Settings) {
  proved require @is_still_where_skipped()
  claim self == PackedWater { ..old self, rows: @rows, planned_for: settings }
  claim every n in 0..=pond_count { @stored(n) == (old self).stored(n) }
  claim @is_still_where_skipped() and @is_planned()
  claim never panics

  // These say which way each pond is joined to the locks at its ends.
  (upper, open) = (settings.upper, settings.open)
  (shut_in, open_in) = (upper.plus(open).others().moved_down(), open.minus(upper).moved_down())
  shut_out = upper.minus(open)
  awake_rows = @awake_rows
  for r in 0..@row_count() {
    invariant every n in 0..r * row_size {
      if @is_worked(n) { is_plan(@flows(n), @stored(n), settings.joints(n)) }
    }

    if not has_bit(awake_rows, r) { continue }
    @rows[r + 1].find_flows(shut_in.words[r], open_in.words[r], upper.words[r], shut_out.words[r])
  }

  @planned_for = settings
}

simd fn PackedWater.plan_again(edit self, settings: Settings, disturbed: LockSet) {
  proved require @is_still_where_skipped() and @is_served_truly()
  claim @has_same_water(old self) and @planned_for == settings
  claim @is_still_where_skipped() and @is_planned() and @is_served_truly()
  claim every n: Int {
    if disturbed.contains(n) { @served.contains(n) }
  }

  if @ticks_to_next_nap < 0 or not disturbed.minus(@served).is_empty() { @wake_rows(disturbed) }
  @plan(settings)
}

// The soundings are returned and not stored, since a load of a set waits for any stores to parts of
// it, and the caller has other work to do first.
inline fn PackedWater.move_water(edit self) -> Soundings {
  proved require every n in 0..pond_count {
    if @is_worked(n) { @after_flows(n).fits() }
  }

  claim self == PackedWater { ..old self, rows: @rows }
  claim every n in -1..=pond_count { @flows(n) == (old self).flows(n) }
  claim every n in 0..=pond_count { has_moved(old self, self, result, n, @is_worked(n)) }
  claim never panics

  var soundings = @soundings
  awake_rows = @awake_rows
  for r in 0..@row_count() {
    invariant every n in -1..=pond_count { @flows(n) == (old self).flows(n) }
    invariant every n in 0..=pond_count {
      has_moved(old self, self, soundings, n, n < r * row_size and @is_worked(n))
    }

    if not has_bit(awake_rows, r) { continue }
    (from_above, from_below) = (copy @rows[r].outflow, copy @rows[r + 2].inflow)
    ponds = @rows[r + 1].after_flows(from_above[row_size - 1], from_below[0])
    prove every n in r * row_size..(r + 1) * row_size {
      ponds.lane(n % row_size) == exactly((old self).after_flows(n))
    } by {
      prove @stored(n) == @rows[r + 1].lane(n % row_size)
        and @flows(n) == @rows[r + 1].flows(n % row_size)
      prove @flows(n - 1).outflow
        == if n % row_size == 0 {
          from_above[row_size - 1]
        } else {
          @rows[r + 1].outflow[n % row_size - 1]
        }

      prove @flows(n + 1).inflow
        == if n % row_size == row_size - 1 {
          from_below[0]
        } else {
          @rows[r + 1].inflow[n % row_size + 1]
        }
    }

    spec before = self
    @rows[r + 1].store(ponds)
    prove every n in 0..=pond_count {
      @stored(n) == if n / row_size == r { ponds.lane(n % row_size) } else { before.stored(n) }
    }

    soundings.take_row(r, ponds)
  }

  soundings
}

inline fn Soundings.take_row(edit self, r: Size, ponds: Ponds) {
  proved require r < word_count
  claim every n: Int {
    if 0 <= n < 256 and n / row_size == r {
      if ponds.lane(n % row_size).is_exact() { @describe(n, ponds.lane(n % row_size).pond) }
    } else {
      @agree_with(old self, n)
    }
  }

  @level_in.words[r] = masks.bitmask_x32(k => ponds.head_in[k] <= usual_length)
  @level_out.words[r] = masks.bitmask_x32(k => ponds.head_out[k] <= usual_length)
  @dry.words[r] = masks.bitmask_x32(k => {
    ponds.water[k] +% ponds.chamber_below[k] < (usual_length + 1) * draught + usual_lift
  })

  @full.words[r] = masks.bitmask_x32(k => {
    ponds.water[k] +% ponds.chamber_above[k] > (usual_length + 1) * bank
  })
}

// A sluice moves a pond, any chamber that's open to that pond, and so the heads in the ponds
// beyond. For lock n, that's within ponds n - 1 to n + 2.
inline fn rows_disturbed_by(locks: LockSet) -> u32 {
  claim result < 1 << word_count
  claim every n: Int {
    if locks.contains(n) { covers(result, n) }
  }

  below = locks.moved_down()
  ponds = locks.plus(locks.moved_up()).plus(below).plus(below.moved_down())
  ponds.words_in_use()
}

inline fn locks_served_by(awake: u32) -> LockSet {
  proved require awake < 1 << word_count
  claim every n in 0..pond_count { result.contains(n) == covers(awake, n) }

  // The rows beyond the ends count as awake.
  neighbors = (awake << 1) | 1 | (1 << (word_count + 1))
  LockSet.by_word(k => {
    first_lock: u32 = if has_bit(neighbors, k) { 0 } else { 1 }
    last_two: u32 = if has_bit(neighbors, k + 2) { 0 } else { 3 << (word_bits - 2) }
    if has_bit(awake, k) { ~(first_lock | last_two) } else { 0 }
  })
}

inline fn PackedWater.wake_rows(edit self, disturbed: LockSet) {
  proved require @is_still_where_skipped() and @is_served_truly()
  claim @has_same_water(old self)
  claim @is_still_where_skipped() and @is_served_truly()
  claim every n: Int {
    if disturbed.contains(n) { @served.contains(n) }
  }

  var awake = rows_disturbed_by(disturbed)
  if @ticks_to_next_nap < 0 {
    @ticks_to_next_nap = ticks_between_naps
  } else {
    awake |= @awake_rows
  }

  for r in 0..word_count {
    invariant every n in 0..=pond_count { @stored(n) == (old self).stored(n) }
    invariant @is_still_where_skipped()
    invariant every n in 0..r * row_size {
      if not has_bit32(awake, n / row_size) { @flows(n) == Flows {} }
    }

    if has_bit(@awake_rows, r) and not has_bit(awake, r) { @rows[r + 1].stop_flows() }
  }

  @served = locks_served_by(awake)
  @awake_rows = awake
}

inline fn Ponds.stop_flows(edit self) { (@inflow, @outflow) = ([0; row_size], [0; row_size]) }

// This stores whole rows, as the processor is slow to load one after a store to part of it.
inline fn Ponds.add_water(edit self, lane: Int, amount: i16) {
  proved require 0 <= lane < row_size
  claim @inflow == old @inflow and @outflow == old @outflow
  claim every k in 0..row_size {
    if k != lane { @lane(k) == (old self).lane(k) }
  }

  claim if (old self).lane(lane).is_exact() and (old self).lane(lane).pond.plus(amount).fits() {
    @lane(lane) == exactly((old self).lane(lane).pond.plus(amount))
  }

  var water = @water, head_in = @head_in, head_out = @head_out
  at = u16(lane)
  for k in 0..row_size {
    added = if u16(k) == at { u16.wrap(amount) } else { 0 }
    water[k] +%= added
    head_in[k] -%= added
    head_out[k] +%= added
  }

  (@water, @head_in, @head_out) = (water, head_in, head_out)
}

// Each pond takes its turns in the real canal's order: the sluice into it, the sluice out of it,
// and then any open gate. If both gates are open the pond is already level, and nothing moves.
inline fn Ponds.find_flows(edit self, shut_in: u32, open_in: u32, any_out: u32, shut_out: u32) {
  claim every k in 0..row_size { @lane(k) == (old self).lane(k) }
  claim every k in 0..row_size {
    joints = joints_of(
      has_bit32(shut_in, k),
      has_bit32(open_in, k),
      has_bit32(any_out, k),
      has_bit32(shut_out, k),
    )
    if not (has_bit32(shut_in, k) and has_bit32(open_in, k)) {
      is_plan(@flows(k), @lane(k), joints)
    }
  }

  var inflow = [u16(0); row_size], outflow = [u16(0); row_size]
  (head_in, head_out) = (copy @head_in, copy @head_out)
  for k in 0..row_size {
    sluiced = sluice_flow(head_in[k])
    inflow[k] = if has_bit(shut_in, k) { sluiced } else { 0 }
  }

  for k in 0..row_size {
    head = head_out[k] +% inflow[k]
    most = if has_bit(any_out, k) { amount_to_level(head) } else { 0 }
    outflow[k] = if has_bit(shut_out, k) { sluice_flow(head) } else { most }
  }

  for k in 0..row_size {
    inflow[k] = if has_bit(open_in, k) {
      amount_to_level(head_in[k] +% outflow[k])
    } else {
      inflow[k]
    }
  }

  (@inflow, @outflow) = (inflow, outflow)
}

inline fn has_bit(bits: u32, k: masks.Lane32) -> Bool { (bits >> k) & 1 != 0 }

// The arguments are the flows out of the pond before this row, and into the pond after it.
inline fn Ponds.after_flows(self, outflow_before: u16, inflow_after: u16) -> Ponds {
  claim every k in 0..row_size {
    filling = if k == 0 { outflow_before } else { @outflow[k - 1] }
    emptying = if k == row_size - 1 { inflow_after } else { @inflow[k + 1] }
    next = @lane(k).pond.after(@flows(k), filling, emptying)
    if next.fits() { result.lane(k) == exactly(next) }
  }

  var next = copy self, filling = [u16(0); row_size], emptying = [u16(0); row_size]
  for k in 0..row_size {
    filling[k] = if k == 0 { outflow_before } else { next.outflow[k - 1] }
  }

  for k in 0..row_size {
    emptying[k] = if k == row_size - 1 { inflow_after } else { next.inflow[k + 1] }
  }

  for k in 0..row_size {
    next.water[k] = next.water[k] +% next.inflow[k] -% next.outflow[k]
    next.chamber_above[k] = next.chamber_above[k] -% next.inflow[k] +% filling[k]
    next.chamber_below[k] = next.chamber_below[k] +% next.outflow[k] -% emptying[k]
    next.head_in[k] = usual_length *% next.chamber_above[k] -% next.water[k]
    next.head_out[k] =
      next.water[k] +% usual_length * usual_lift -% usual_length *% next.chamber_below[k]
  }

  next
}

inline fn Ponds.store(edit self, ponds: Ponds) {
  (@water, @chamber_above, @chamber_below) = (ponds.water, ponds.chamber_above, ponds.chamber_below)
  (@head_in, @head_out) = (ponds.head_in, ponds.head_out)
}
