// The working model: boats on the waterway, and the moves that take them through a lock once the
// keeper gives the word. Boats never overtake, so they're stored as counts and bits and not one by
// one. That keeps the whole state to 64 bytes a lock, which the keeper copies to look ahead.
part proofs/canal

import ./figures { Length, capacity, passage_ticks, ticks_per_length, usual_crossing, wide_open }
import ./layout { Layout }
import ./rules/lock { Sight, Works, lock_before }
import ./water { Side, Waterway }

pub type Heading = down | up

// The ticks that it takes to cross a pond. The limit is a Lane's, which has a bit for each tick.
pub const longest_crossing = 128
pub type Crossing = Int where 2 <= it <= longest_crossing

pub inline fn crossing(length: Length) -> Crossing { ticks_per_length * length }

// The boats in one pond that are going one way. `near` and `far` are the halves of 128 bits, of
// which bit n is a boat that moors n ticks after the next, so one shift moves them all. `moored`
// counts those that have reached the end.
pub data Lane { near: u64 = 0, far: u64 = 0, moored: u32 = 0 }

pub inline fn Lane.is_cruising(self) -> Bool { (@near | @far) != 0 }

// Says whether a boat moors within this many ticks.
pub inline fn Lane.is_due_within(self, ticks: Int) -> Bool {
  require 0 <= ticks < 64

  @near & ((1 << ticks) - 1) != 0
}

pub fn Lane.boat_count(self) -> Int { @near.count_ones() + @far.count_ones() + Int(@moored) }

// Says whether a boat moors in the tick that's this many after the next.
pub fn Lane.is_due(self, wait: Int) -> Bool {
  match wait {
    0..=63 => (@near >> wait) & 1 == 1
    64..=127 => (@far >> (wait - 64)) & 1 == 1
    else => false
  }
}

// Every boat moors within this many ticks.
spec fn Lane.is_within(self, ticks: Int) -> Bool {
  every wait in 0..128 { wait < ticks or not @is_due(wait) }
}

// Says that this is `before`, with each boat a tick further on.
spec fn Lane.follows(self, before: Lane) -> Bool {
  @boat_count() == before.boat_count()
    and @moored == before.moored + Int(before.is_due(0))
    and every wait in 0..128 { @is_due(wait) == before.is_due(wait + 1) }
}

inline fn Lane.set_off(edit self, ticks: Crossing) {
  proved require not @is_due(ticks - 1)
  claim @boat_count() == (old self).boat_count() + 1 by bits
  claim @moored == old @moored
  claim every wait in 0..128 {
    @is_due(wait) == (wait == ticks - 1 or (old self).is_due(wait))
  }

  if ticks <= 64 { @near |= 1 << (ticks - 1) } else { @far |= 1 << (ticks - 65) }
}

inline fn Lane.cruise(edit self) {
  claim @follows(old self) by bits

  if not @is_cruising() { return }
  @moored += u32(@near & 1)
  @near = (@near >> 1) | (@far <<% 63)
  @far >>= 1
}

// A lock goes round these in order. It's `loading` until its gate is shut and the sluices change
// over, even if there's no boat to load.
pub type Stage = resting | loading | turning | unloading

pub data Lock {
  above: Lane = Lane {},  // boats coming down to it
  below: Lane = Lane {},  // boats coming up to it
  stage: Stage = :resting,
  heading: Heading = :down,  // of the boats aboard
  aboard: u8 = 0,
  passing: u8 = 0,  // ticks until the boat in the gateway is clear of it
  turns: u32 = 0,   // fillings and emptyings since the morning
}

pub inline fn Lock.lane(self, side: Side) -> edit Lane {
  if side is :upper { @above } else { @below }
}

pub inline fn Lock.can_admit(self, side: Side) -> Bool {
  @aboard < capacity and @lane(side).moored > 0
}

pub type Canal {
  pub readonly waterway: Waterway,
  pub readonly locks: List<Lock>,
  // The boats that are past their last lock. Those that are moored there have finished.
  pub readonly out_at_bottom: Lane = Lane {},
  pub readonly out_at_top: Lane = Lane {},
  // The boats that have arrived and aren't yet past their last lock.
  pub readonly boats_inside: Int = 0,
  // Fillings and emptyings since the morning, and those of them that carried no boat.
  pub readonly turns: Int = 0,
  pub readonly idle_turns: Int = 0,
} where locks.size == waterway.chambers.size
  // A gate is wide open for as long as a boat is passing it, and no chamber is overloaded.
  claim every i in 0..@locks.size { is_in_order(@locks[i], @waterway.chambers[i].gate) }

  // No boat appears or vanishes, and none turns round.
  claim @boats_inside == @boats_at_locks(:down) + @boats_at_locks(:up)
  claim every pub method except [arrive] { @has_same_boats(old self) }

  // The locks' turns add up to the day's.
  claim @turns == @locks.sum(lock => Int(lock.turns))

  // This is why that stays true.
  claim every i in 0..@locks.size { @is_worked_in_order(i) }
  claim @out_at_bottom.is_within(usual_crossing) and @out_at_top.is_within(usual_crossing)

spec fn is_in_order(lock: Lock, gate: u8) -> Bool {
  (lock.passing == 0 or gate == wide_open) and lock.aboard <= capacity
}

spec fn Lock.boats(self, heading: Heading) -> Int {
  lane = if heading is :down { @above } else { @below }
  lane.boat_count() + if @heading == heading { Int(@aboard) } else { 0 }
}

spec fn Canal.boats_at_locks(self, heading: Heading) -> Int {
  @locks.sum(lock => lock.boats(heading))
}

// All the boats with this heading, including those that are through.
pub spec fn Canal.boats(self, heading: Heading) -> Int {
  @boats_at_locks(heading)
    + (if heading is :down { @out_at_bottom } else { @out_at_top }).boat_count()
}

spec fn Canal.has_same_boats(self, other: Canal) -> Bool {
  @boats(:down) == other.boats(:down) and @boats(:up) == other.boats(:up)
}

pub spec fn Canal.works(self, index: Int) -> Works {
  require 0 <= index < @locks.size

  (lock, chamber) = (@locks[index], @waterway.chambers[index])
  Works {
    stage: lock.stage,
    is_upper: chamber.side is :upper,
    gate: chamber.gate,
    aboard: lock.aboard,
    passing: lock.passing,
  }
}

pub spec fn Canal.lane(self, lock: Int, heading: Heading) -> Lane {
  require 0 <= lock < @locks.size

  if heading is :down { @locks[lock].above } else { @locks[lock].below }
}

// How long a boat with this heading takes to cross the pond that leads to the lock.
spec fn Canal.crossing_to(self, lock: Int, heading: Heading) -> Crossing {
  require 0 <= lock < @locks.size

  crossing(@waterway.layout.lengths[if heading is :down { lock } else { lock + 1 }])
}

// Says whether a boat with this heading comes out of the lock in the next tick.
pub spec fn Canal.lets_out(self, lock: Int, heading: Heading) -> Bool {
  0 <= lock < @locks.size
    and @works(lock).lets_boat_out()
    and @works(lock).is_upper == (heading is :up)
}

// What a lock found in the tick that led from `before` to this canal.
pub spec fn Canal.sight(self, before: Canal, lock: Int) -> Sight {
  require 0 <= lock < @locks.size and @locks.size == before.locks.size

  is_upper = before.works(lock).is_upper
  lane = before.lane(lock, if is_upper { :down } else { :up })
  sight_of(@waterway, lock, is_upper, lane.moored > 0 or lane.is_due(0))
}

spec fn sight_of(waterway: Waterway, lock: Int, is_upper: Bool, has_boat_at_gate: Bool) -> Sight {
  require 0 <= lock < waterway.chambers.size

  Sight {
    has_boat_at_gate,
    is_level: waterway.is_level_at(lock, is_upper),
    is_unsafe_to_turn: waterway.is_unsafe_to_turn(lock, is_upper),
  }
}

pub spec fn Canal.lane_follows(self, before: Canal, lock: Int, heading: Heading) -> Bool {
  require 0 <= lock < @locks.size and @locks.size == before.locks.size

  (lane, was, works) = (@lane(lock, heading), before.lane(lock, heading), before.works(lock))
  has_boarded = works.takes_boat(@sight(before, lock)) and works.is_upper == (heading is :down)
  lane.moored == was.moored + Int(was.is_due(0)) - Int(has_boarded) and every wait in 0..128 {
    lane.is_due(wait)
      == if wait == @crossing_to(lock, heading) - 1 {
        before.lets_out(lock_before(lock, heading), heading)
      } else {
        was.is_due(wait + 1)
      }
  }
}

// Says that this is what `before` becomes in a tick.
pub spec fn Canal.follows(self, before: Canal) -> Bool {
  @locks.size == before.locks.size
    and @boats_inside
      == before.boats_inside
        - Int(before.lets_out(@locks.size - 1, :down))
        - Int(before.lets_out(0, :up))
    and @waterway.follows(before.waterway)
    and every n in 0..@locks.size {
      @works(n) == before.works(n).next(@sight(before, n))
        and @lane_follows(before, n, :down)
        and @lane_follows(before, n, :up)
    }
}

spec fn Canal.is_worked_in_order(self, index: Int) -> Bool {
  require 0 <= index < @locks.size

  (lock, works) = (@locks[index], @works(index))
  works.is_in_order()
    and (lock.stage is :resting or works.is_bound_up() == (lock.heading is :up))
    and lock.above.is_within(@crossing_to(index, :down))
    and lock.below.is_within(@crossing_to(index, :up))
}

// No boat has yet come out of the lock in this tick.
spec fn Canal.has_room_beyond(self, index: Int) -> Bool {
  require 0 <= index < @locks.size

  down = if index + 1 < @locks.size { @locks[index + 1].above } else { @out_at_bottom }
  up = if index > 0 { @locks[index - 1].below } else { @out_at_top }
  not down.is_due(@crossing_to(index, :up) - 1) and not up.is_due(@crossing_to(index, :down) - 1)
}

pub fn Canal.new(take layout: Layout) -> Canal {
  claim result.boats(:down) == 0 and result.boats(:up) == 0

  Canal { locks: List.filled(layout.lifts.size, Lock {}), waterway: Waterway.new(layout) }
}

// A boat moors at the first lock on its way.
pub fn Canal.arrive(edit self, heading: Heading) {
  claim every way: Heading { @boats(way) == (old self).boats(way) + Int(way == heading) }
  claim @waterway == old @waterway and @boats_inside == old @boats_inside + 1
  claim @locks.size == old @locks.size and every n in 0..@locks.size {
    @works(n) == (old self).works(n) and every way: Heading {
      (lane, was) = (@lane(n, way), (old self).lane(n, way))
      is_first = n == if way is :down { 0 } else { @locks.size - 1 }
      lane == Lane { ..was, moored: lane.moored }
        and lane.moored == was.moored + Int(way == heading and is_first)
    }
  }

  match heading {
    :down => @locks[0].above.moored += 1
    :up => @locks[@locks.size - 1].below.moored += 1
  }

  @boats_inside += 1
}

// The keeper's only order: take in whoever is waiting at the level gate, and turn the lock.
pub fn Canal.start(edit self, lock: Size) {
  require lock < @locks.size and @locks[lock].stage is :resting
  claim @waterway == old @waterway and @boats_inside == old @boats_inside
  claim @locks == (old @locks).with_item_at(lock, Lock {
    ..(old @locks)[lock],
    stage: :loading,
    heading: @locks[lock].heading,
  })

  @locks[lock].heading = if @side(lock) is :upper { :down } else { :up }
  @locks[lock].stage = :loading
}

// The side that the lock's water is at, or is moving to.
pub inline fn Canal.side(self, lock: Size) -> Side { @waterway.chambers[lock].side }

// Says why a lock that's loaded and shut can't turn, if it's for want of water or of room for it.
pub inline fn Canal.stall(self, lock: Size) -> water.Refusal? {
  if @locks[lock].stage is not :loading { return none }
  refusal = try @waterway.refusal(lock)
  if refusal is :not_ready { none } else { refusal }
}

// Says whether every lock is waiting for water that neither another lock nor the pump will send.
// No boat gets through after that.
pub fn Canal.has_run_dry(self) -> Bool {
  not @waterway.is_pumping() and every lock in 0..@locks.size { @stall(lock) == :would_ground }
}

// The locks that the boats inside have yet to come out of, added up.
pub fn Canal.passages_left(self) -> Int {
  var passages = 0
  for index, lock in @locks {
    (down, up) = (@locks.size - index, index + 1)
    passages += down * lock.above.boat_count() + up * lock.below.boat_count()
    passages += Int(lock.aboard) * if lock.heading is :down { down } else { up }
  }

  passages
}

pub fn Canal.tick(edit self) {
  // The water, the locks and the lanes follow the rules that the packed canal's do, so a boat only
  // goes in or out by a gate that's wide open.
  claim @follows(old self)

  // A canal that has run dry stays so, and no more boats get through.
  claim if (old self).is_spent() { @is_spent() and @boats_inside == old @boats_inside }

  @waterway.flow()
  @out_at_bottom.cruise()
  @out_at_top.cruise()
  cruise_all(edit @locks)
  prove @waterway.layout == old @waterway.layout
  prove every i in 0..@locks.size { @locks[i].above.is_within(@crossing_to(i, :down) - 1) } by {
    moves_within((old @locks)[i].above, @locks[i].above, @crossing_to(i, :down))
  }

  prove every i in 0..@locks.size { @locks[i].below.is_within(@crossing_to(i, :up) - 1) } by {
    moves_within((old @locks)[i].below, @locks[i].below, @crossing_to(i, :up))
  }

  spec ready = self
  for lock in 0..@locks.size {
    invariant @locks.size == old @locks.size and @has_same_boats(old self)
    invariant every i in lock..@locks.size { @has_room_beyond(i) }
    invariant @has_worked(ready, 0, lock)

    spec before = self
    prove @waterway.is_level(lock) == @waterway.is_level_at(lock, @works(lock).is_upper)
    match @locks[lock].stage {
      :resting => {}
      :loading => @load(lock)
      :turning => if @waterway.is_level(lock) {
        @locks[lock].stage = if @locks[lock].aboard > 0 { :unloading } else { :resting }
      }
      :unloading => @unload(lock)
    }

    prove @has_worked(before, lock, lock + 1)
    proof one_more_lock(ready, before, self, lock)
  }

  proof all_locks(old self, ready, self)
}

spec fn Lock.follows(self, before: Lock) -> Bool {
  self == Lock { ..before, above: @above, below: @below }
    and @above.follows(before.above)
    and @below.follows(before.below)
}

inline fn cruise_all(edit locks: [Lock]) {
  claim every i in 0..locks.size { locks[i].follows((old locks)[i]) }
  claim locks.sum(lock => lock.boats(:down)) == (old locks).sum(lock => lock.boats(:down))
  claim locks.sum(lock => lock.boats(:up)) == (old locks).sum(lock => lock.boats(:up))
  claim locks.sum(lock => Int(lock.turns)) == (old locks).sum(lock => Int(lock.turns))

  for edit lock in locks {
    lock.above.cruise()
    lock.below.cruise()
  }
}

// A latecomer is let in for as long as there's room, even if the gate has to swing back.
inline fn Canal.load(edit self, index: Size) {
  proved require index < @locks.size and @locks[index].stage is :loading
  claim @has_worked(old self, index, index + 1)
  claim @locks.size == old @locks.size and @has_same_boats(old self)
  claim every i in index + 1..@locks.size { @has_room_beyond(i) == (old self).has_room_beyond(i) }

  chamber = @waterway.chambers[index]
  edit lock = @locks[index]
  if lock.passing > 0 {
    lock.passing -= 1
  } else if lock.can_admit(chamber.side) {
    if chamber.gate < wide_open { return @waterway.open_gate(index) }
    lock.lane(chamber.side).moored -= 1
    lock.aboard += 1
    lock.passing = passage_ticks - 1
  } else if chamber.gate > 0 {
    @waterway.close_gate(index)
  } else if @waterway.turn(index) {
    lock.stage = :turning
    lock.turns += 1
    @turns += 1
    if lock.aboard == 0 { @idle_turns += 1 }
  }
}

// The gate is left open afterward, ready for a boat that's going the other way.
inline fn Canal.unload(edit self, index: Size) {
  proved require index < @locks.size
    and @locks[index].stage is :unloading
    and @has_room_beyond(index)
  claim @has_worked(old self, index, index + 1)
  claim @locks.size == old @locks.size and @has_same_boats(old self)
  claim every i in index + 1..@locks.size { @has_room_beyond(i) == (old self).has_room_beyond(i) }

  if @waterway.chambers[index].gate < wide_open { return @waterway.open_gate(index) }

  edit lock = @locks[index]
  lock.passing = if lock.passing == 0 { passage_ticks - 1 } else { lock.passing - 1 }
  if lock.passing > 0 { return }

  lock.aboard -= 1
  if lock.aboard == 0 { lock.stage = :resting }

  // The boat is put at the start of the next pond.
  match lock.heading {
    :down if index + 1 < @locks.size =>
      @locks[index + 1].above.set_off(crossing(@waterway.layout.lengths[index + 1]))
    :up if index > 0 => @locks[index - 1].below.set_off(crossing(@waterway.layout.lengths[index]))
    :down => {
      @out_at_bottom.set_off(usual_crossing)
      @boats_inside -= 1
    }
    :up => {
      @out_at_top.set_off(usual_crossing)
      @boats_inside -= 1
    }
  }
}
