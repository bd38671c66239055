// The fast copy's canal. The fast copy is all of this folder, and its parts are called "packed"
// where they have the same job as a part of the real model, which is the one that `watch` plays.
//
// This is the canal of canal.stet, and the routine of routine.stet, with every lock moved at once.
// Where those have a field for each lock, this has the set of locks for which it's true.
part proofs/packed_canal, proofs/same_canal

import ../canal { Canal, Heading, Lane, Stage }
import ../figures {
  LockCount, bank, capacity, draught, passage_ticks, pump_rate, usual_crossing, usual_depth,
  usual_length, wide_open,
}
import ../layout { Layout }
import ../routine
import ../rules/lock { Sight, Works, lock_before }
import ../rules/pond { Pond, untouched }
import ./lanes { Lanes }
import ./lock_set { Counts, LockSet, Position }
import ./packed_water { PackedWater, Settings, may_change, same_ponds_follow, stays_safe }

// This is the least power of two that's above `passage_ticks`.
const history = 8

pub type PackedCanal {
  pub readonly water: PackedWater,
  pub readonly going_down: Lanes = Lanes.new(),
  pub readonly going_up: Lanes = Lanes.new(),
  locks: LockSet,
  // The locks whose water is at their upper side, or is moving to it.
  pub readonly upper: LockSet = LockSet.empty(),
  gates: Counts<3> = Counts.new(),
  pub readonly aboard: Counts<2> = Counts.new(),
  // The locks in each stage. The others are resting.
  pub readonly loading: LockSet = LockSet.empty(),
  turning: LockSet = LockSet.empty(),
  unloading: LockSet = LockSet.empty(),
  // The locks with a boat in the gateway. Item t % 8 has those whose boat is clear of it in tick t.
  passing: LockSet = LockSet.empty(),
  clearing: [LockSet; history] = [LockSet.empty(); history],
  // The locks where water is running through the sluice.
  running: LockSet = LockSet.empty(),
  // The locks that are shut and level, but have too little water or room to turn.
  refused: LockSet = LockSet.empty(),
  pub readonly lock_count: LockCount,
  pub readonly now: Size,
  pub readonly boats_inside: Int = 0,
  pub readonly turns: Int = 0,
  // The time that boats have spent inside, added up.
  pub readonly boat_ticks: Int = 0,
}
  // No water appears or vanishes: there's always just what was poured in.
  claim @water.volume() == ((@lock_count + 1) * usual_length + @lock_count) * usual_depth

  // A gate is only open while the water on both sides is level.
  claim every n in 0..@lock_count {
    @gates.value(n) == 0 or 0 <= @water.head(n, @upper.contains(n)) <= usual_length
  }

  // Every pond is deep enough for a boat and within its banks, and every chamber is deep enough.
  claim every n in 0..=@lock_count {
    usual_length * draught <= @water.pond(n).water <= usual_length * bank
  }
  claim every n in 0..@lock_count { @water.pond(n).chamber_below >= draught }

  // A gate is wide open for as long as a boat is passing it, and no chamber is overloaded.
  claim every n in 0..@lock_count { @works(n).is_in_order() }

  // No boat appears or vanishes: each that has come and not yet left is at a lock or making for
  // one.
  claim @boats_inside == @boats_above(@lock_count)

  // This is why that stays true.
  claim every n in 0..@lock_count { @is_lane_in_order(n, :down) and @is_lane_in_order(n, :up) }
  claim every n: Int { @is_clearing_in_order(n) }
  claim every n in 0..@lock_count { @refused.contains(n) == @is_refused(n) }
  claim @water.lock_count == @lock_count
  claim @water.is_set_for(@water.settings()) and @water.is_safe(@water.settings())
  claim every n: Int {
    @water.settings().upper.contains(n) == @upper.contains(n)
      and @water.settings().open.contains(n) == (@gates.value(n) > 0)
      and @locks.contains(n) == (0 <= n < @lock_count)
      and Int(@loading.contains(n)) + Int(@turning.contains(n)) + Int(@unloading.contains(n))
        <= Int(@locks.contains(n))
  }

pub spec fn PackedCanal.works(self, lock: Int) -> Works {
  stage: Stage = if @loading.contains(lock) {
    :loading
  } else if @turning.contains(lock) {
    :turning
  } else if @unloading.contains(lock) {
    :unloading
  } else {
    :resting
  }

  Works {
    stage,
    is_upper: @upper.contains(lock),
    gate: @gates.value(lock),
    aboard: @aboard.value(lock),
    passing: ticks_to_clear(@clearing, @now, lock),
  }
}

pub spec fn PackedCanal.lanes(self, heading: Heading) -> Lanes {
  if heading is :down { @going_down } else { @going_up }
}

// The boats with this heading that are making for the lock, moored at it or in it.
pub spec fn PackedCanal.boats_at(self, lock: Int, heading: Heading) -> Int {
  works = @works(lock)
  aboard = if works.is_bound_up() == (heading is :up) { works.aboard } else { 0 }
  @lanes(heading).cruising_count(lock) + @lanes(heading).moored_count(lock) + aboard
}

// All the boats at this many locks from the top.
pub spec fn PackedCanal.boats_above(self, count: Int) -> Int {
  range_list(0, count).sum(n => @boats_at(n, :down) + @boats_at(n, :up))
}

// Says whether a boat with this heading comes out of the lock in the next tick.
pub spec fn PackedCanal.lets_out(self, lock: Int, heading: Heading) -> Bool {
  0 <= lock < @lock_count
    and @works(lock).lets_boat_out()
    and @upper.contains(lock) == (heading is :up)
}

// Says that the lane to a lock is what it was in `before`, a tick on.
pub spec fn PackedCanal.lane_follows(
  self,
  before: PackedCanal,
  lock: Int,
  heading: Heading,
) -> Bool {
  has_set_off = before.lets_out(lock_before(lock, heading), heading)
  has_boarded = before.works(lock).takes_boat(@sight(before, lock))
    and before.upper.contains(lock) == (heading is :down)
  @lanes(heading).follows(before.lanes(heading), lock, before.now, has_set_off, has_boarded)
}

// What a lock found in the tick that led from `before` to this canal.
pub spec fn PackedCanal.sight(self, before: PackedCanal, lock: Int) -> Sight {
  is_upper = before.upper.contains(lock)
  lanes = if is_upper { before.going_down } else { before.going_up }
  Sight {
    has_boat_at_gate: lanes.moored_count(lock) > 0 or lanes.is_due(lock, before.now),
    is_level: @water.head(lock, is_upper) <= usual_length,
    is_unsafe_to_turn: @water.is_unsafe_to_turn(lock, is_upper),
  }
}

// Says that this is what `before` becomes in a tick.
pub spec fn PackedCanal.follows(self, before: PackedCanal) -> Bool {
  @lock_count == before.lock_count
    and @now == before.now + 1
    and @water.pumped == before.water.pumped + (if before.water.is_pumping { pump_rate } else { 0 })
    and (every n in 0..=@lock_count { @water.pond(n) == before.water.next_pond(n) })
    and every n in 0..@lock_count {
      @works(n) == before.works(n).next(@sight(before, n))
        and @lane_follows(before, n, :down)
        and @lane_follows(before, n, :up)
    }
}

// Says that this is `before`, with a resting lock started.
pub spec fn PackedCanal.is_started_from(self, before: PackedCanal, lock: Int) -> Bool {
  (@lock_count, @now, @water, @upper) == (before.lock_count, before.now, before.water, before.upper)
    and (@going_down, @going_up) == (before.going_down, before.going_up)
    and before.works(lock).stage is :resting
    and every n in 0..@lock_count {
      @works(n)
        == if n == lock { Works { ..before.works(n), stage: :loading } } else { before.works(n) }
    }
}

pub spec fn PackedCanal.first_lock(self, heading: Heading) -> Int {
  if heading is :down { 0 } else { @lock_count - 1 }
}

// Says that this is `before`, with one more boat moored at its first lock.
pub spec fn PackedCanal.is_joined_from(self, before: PackedCanal, heading: Heading) -> Bool {
  (@lock_count, @now, @water, @upper) == (before.lock_count, before.now, before.water, before.upper)
    and (every n in 0..@lock_count { @works(n) == before.works(n) })
    and every way: Heading {
      every n in 0..@lock_count {
        (lanes, was) = (@lanes(way), before.lanes(way))
        lanes.moored_count(n) == was.moored_count(n) + Int(way == heading and n == @first_lock(way))
          and every tick in @now..@now + usual_crossing {
            lanes.is_due(n, tick) == was.is_due(n, tick)
          }
      }
    }
}

// The locks that turned in a tick, and those that a boat went into or came out of.
pub data Moves { turned: LockSet, boarded: LockSet, left: LockSet }

pub fn PackedCanal.new(lock_count: LockCount, now: Size) -> PackedCanal {
  claim result.lock_count == lock_count and result.is_as_in_the_morning()

  canal = PackedCanal {
    water: PackedWater.new(lock_count),
    locks: LockSet.first_locks(lock_count),
    lock_count,
    now,
  }

  prove every count in 0..=lock_count { canal.boats_above(count) == 0 }
  canal
}

pub inline fn PackedCanal.arrive(edit self, heading: Heading) {
  claim @is_joined_from(old self, heading) and @boats_inside == old @boats_inside + 1

  match heading {
    :down => @going_down.moor(0)
    :up => @going_up.moor(@lock_count - 1)
  }

  @boats_inside += 1
  prove every count in 0..=@lock_count {
    @boats_above(count)
      == (old self).boats_above(count) + Int((old self).first_lock(heading) < count)
  }
}

pub inline fn PackedCanal.resting(self) -> LockSet {
  @locks.minus(@loading.plus(@turning).plus(@unloading))
}

pub inline fn PackedCanal.is_at_rest(self) -> Bool { @locks.minus(@resting()).is_empty() }

pub inline fn PackedCanal.stalled(self) -> LockSet { @loading.among(@refused) }

// The locks that there's a reason to start now.
pub inline fn PackedCanal.wanted(self) -> LockSet {
  claim every n in 0..@lock_count { result.contains(n) == @is_wanted(n, @is_next_to_stalled(n)) }

  @wanted_if(if @stalled().is_empty() { LockSet.empty() } else { @next_to_stalled() })
}

inline fn PackedCanal.wanted_if(self, needed_for_water: LockSet) -> LockSet {
  claim @are_resting(result)
  claim every n in 0..@lock_count {
    result.contains(n) == @is_wanted(n, needed_for_water.contains(n))
  }

  near_moored = @upper.choose(@going_down.with_moored(), @going_up.with_moored())
  near_cruising = @upper.choose(@going_down.with_cruising(), @going_up.with_cruising())
  far = @upper.choose(@going_up.with_boats(), @going_down.with_boats())
  near_moored.plus(far.plus(needed_for_water).minus(near_cruising)).among(@resting())
}

// The locks above those that are short of water, and below those that have nowhere to empty.
inline fn PackedCanal.next_to_stalled(self) -> LockSet {
  claim every n in 0..@lock_count { result.contains(n) == @is_next_to_stalled(n) }

  (dry, flooded) = (@stalled().minus(@upper), @stalled().among(@upper))
  var neighbors = dry.moved_up().plus(flooded.moved_down())
  if not @water.is_pumping {
    if dry.has(0) { neighbors = neighbors.plus(LockSet.only(@lock_count - 1)) }
    if flooded.has(@lock_count - 1) { neighbors = neighbors.plus(LockSet.only(0)) }
  }

  neighbors
}

pub inline fn PackedCanal.start(edit self, lock: Position) {
  claim @is_started_from(old self, lock)

  if not @resting().has(lock) { panic("only a resting lock can be started") }
  @start_resting(LockSet.only(lock))
}

inline fn PackedCanal.start_resting(edit self, locks: LockSet) {
  proved require @are_resting(locks)

  @loading = @loading.plus(locks)
}

spec fn PackedCanal.are_resting(self, locks: LockSet) -> Bool {
  every n: Int {
    if locks.contains(n) { @resting().contains(n) }
  }
}

// Says that this is `before`, with nothing done but to start some resting locks that aren't held.
spec fn PackedCanal.has_only_started(self, before: PackedCanal, held: LockSet) -> Bool {
  self == PackedCanal { ..before, loading: @loading } and every n: Int {
    @loading.contains(n) == before.loading.contains(n)
      or (before.works(n).stage is :resting and not held.contains(n))
  }
}

// Starts each lock that's wanted and isn't held, as if going down the canal.
pub inline fn PackedCanal.start_wanted(edit self, held: LockSet) {
  claim @has_only_started(old self, held)

  var starting = @wanted_if(LockSet.empty()).minus(held)
  if not @loading.plus(starting).among(@refused).is_empty() {
    starting = @start_to_last_stall(held)
  }

  @start_resting(starting)
}

// A lock that stalls as it's started can make a later one wanted, so this starts them up to each
// such lock in turn. It returns those that are left to start.
inline fn PackedCanal.start_to_last_stall(edit self, held: LockSet) -> LockSet {
  claim @are_resting(result) and @has_only_started(old self, held)
  claim every n: Int { not (result.contains(n) and held.contains(n)) }

  var left = @locks.minus(held)
  loop {
    invariant every n: Int { not (left.contains(n) and held.contains(n)) }

    starting = @wanted_if(@next_to_stalled()).among(left)
    stalling = starting.among(@refused).first() else return starting
    left = left.from(stalling + 1)
    @start_resting(starting.minus(left))
  }
}

// Works the locks by routine until `end`. If `stops_when_empty`, it stops once there are no boats.
pub simd fn PackedCanal.run_until(edit self, end: Int, held: LockSet, stops_when_empty: Bool) {
  while @now < end and not (stops_when_empty and @boats_inside == 0) {
    @start_wanted(held)
    _ = @tick()
  }
}

pub simd fn PackedCanal.tick(edit self) -> Moves {
  // A filling is never started that would leave the pond too shallow once the two were level.
  claim every n in 0..@lock_count {
    if @upper.contains(n) and not (old @upper).contains(n) { not @water.pond(n).is_dry() }
  }

  // The water, the locks and the lanes follow their rules, so a boat only goes in or out by a gate
  // that's wide open.
  claim @follows(old self)

  // A boat only moves on by coming out of one lock, to make for the next or to leave the canal.
  claim every n in 0..@lock_count {
    every heading: Heading {
      @boats_at(n, heading)
        == (old self).boats_at(n, heading)
          + Int((old self).lets_out(lock_before(n, heading), heading))
          - Int((old self).lets_out(n, heading))
    }
  }

  claim @boats_inside
    == old @boats_inside
      - Int((old self).lets_out(@lock_count - 1, :down))
      - Int((old self).lets_out(0, :up))

  now = @now
  (upper, open) = (copy @upper, @gates.above_zero())
  (passable, full) = (wide_open_gates(@gates), full_chambers(@aboard))

  // A latecomer is let in for as long as there's room, even if the gate has to swing back.
  boats_at_gate = upper.choose(
    @going_down.with_moored().plus(@going_down.mooring_in(now)),
    @going_up.with_moored().plus(@going_up.mooring_in(now)),
  )

  gateway_clear = @loading.minus(@passing)
  admitting = gateway_clear.among(boats_at_gate).minus(full)
  closing = gateway_clear.minus(admitting)
  opening = admitting.plus(@unloading)
  ready_to_turn = closing.minus(open)

  // The guess is that a filling goes on, and so keeps any shut lock above it from being level.
  staying_open = @gates.digits[1].plus(@gates.digits[2]).plus(@gates.digits[0].minus(closing))
  unlevel = upper.choose(@running, @running.among(upper).moved_up())
  guess = Settings {
    upper: upper.toggled(ready_to_turn.minus(unlevel).minus(@refused)),
    open: staying_open.plus(opening.minus(unlevel.minus(open))),
  }

  gauges = @water.flow(guess)
  turned = ready_to_turn.among(gauges.is_level).minus(gauges.is_unsafe_to_turn)
  @upper = upper.toggled(turned)
  @running = gauges.is_level.others().plus(turned).among(@locks)
  _ = @gates.step(opening.minus(passable).among(gauges.is_level), closing.among(open))
  settings = Settings { upper: @upper, open: @gates.above_zero() }
  prove every n: Int {
    if ready_to_turn.contains(n) {
      not opening.contains(n) and not open.contains(n) and n < @lock_count
    }
  }

  prove every n: Int { may_change(@water, (old @water).settings(), settings, n) }
  proof stays_safe(@water, (old @water).settings(), settings)
  @water.set(settings, @running)
  prove every n in 0..@lock_count {
    @gates.value(n) == 0 or 0 <= @water.head(n, @upper.contains(n)) <= usual_length
  }

  @refused = gauges.is_level.among(gauges.is_unsafe_to_turn).minus(@gates.above_zero())
  prove every n in 0..@lock_count {
    if turned.contains(n) { @water.head(n, @upper.contains(n)) > usual_length }
  }

  prove every n in 0..@lock_count { @refused.contains(n) == @is_refused(n) }

  // A boat counts as aboard from the start of its passage in, to the end of its passage out.
  entering_gateway = opening.among(passable).minus(@passing)
  cleared = pass_gateways(edit @clearing, now, entering_gateway)
  @passing = @passing.minus(cleared).plus(entering_gateway)
  (boarded, left) = (admitting.among(passable), cleared.among(@unloading))
  _ = @aboard.step(boarded, left)

  @unloading = @unloading.plus(@turning.among(gauges.is_level)).among(@aboard.above_zero())
  @turning = @turning.minus(gauges.is_level).plus(turned)
  @loading = @loading.minus(turned)

  (left_down, left_up) = (left.minus(upper), left.among(upper))
  prove every n: Int {
    left_down.contains(n) == (old self).lets_out(n, :down)
      and left_up.contains(n) == (old self).lets_out(n, :up)
  }

  prove every n in 0..@lock_count {
    boarded.contains(n) == (old self).works(n).takes_boat(@sight(old self, n))
  }

  @going_down.tick(now, left_down.moved_down().among(@locks), boarded.among(upper))
  @going_up.tick(now, left_up.moved_up(), boarded.minus(upper))
  @boats_inside -= Int(left_down.has(@lock_count - 1)) + Int(left_up.has(0))
  @boat_ticks += @boats_inside
  @turns += turned.count()
  @now = now + 1
  prove every n in 0..@lock_count { @works(n) == (old self).works(n).next(@sight(old self, n)) }
  prove every n in 0..@lock_count { @lane_follows(old self, n, :down) }
  prove every n in 0..@lock_count { @lane_follows(old self, n, :up) }
  prove every n in 0..@lock_count { @is_lane_in_order(n, :down) } by {
    prove @lane_follows(old self, n, :down) and (old self).is_lane_in_order(n, :down)
    prove @ticks_to_next_boat(lock_before(n, :down))
      >= if (old self).lets_out(lock_before(n, :down), :down) {
        passage_ticks - 1
      } else {
        (old self).ticks_to_next_boat(lock_before(n, :down)) - 1
      }
  }

  prove every n in 0..@lock_count { @is_lane_in_order(n, :up) } by {
    prove @lane_follows(old self, n, :up) and (old self).is_lane_in_order(n, :up)
    prove @ticks_to_next_boat(lock_before(n, :up))
      >= if (old self).lets_out(lock_before(n, :up), :up) {
        passage_ticks - 1
      } else {
        (old self).ticks_to_next_boat(lock_before(n, :up)) - 1
      }
  }

  prove every n in 0..@lock_count {
    every heading: Heading {
      @boats_at(n, heading)
        == (old self).boats_at(n, heading)
          + Int((old self).lets_out(lock_before(n, heading), heading))
          - Int((old self).lets_out(n, heading))
    }
  }

  prove every count in 0..=@lock_count {
    @boats_above(count)
      == (old self).boats_above(count)
        - Int((old self).lets_out(count - 1, :down))
        + Int((old self).lets_out(count, :up))
        - Int((old self).lets_out(0, :up))
  }

  Moves { turned, boarded, left }
}

// Returns the locks whose boat is clear of the gateway in this tick.
inline fn pass_gateways(
  edit clearing: [LockSet; history],
  now: Size,
  entering: LockSet,
) -> LockSet {
  proved require every n: Int {
    has_one_boat_at_most(clearing, now, n)
      and not (entering.contains(n) and ticks_to_clear(clearing, now, n) > 0)
  }

  claim every n: Int {
    ticks = ticks_to_clear(old clearing, now, n)
    result.contains(n) == (ticks == 1)
      and has_one_boat_at_most(clearing, now + 1, n)
      and ticks_to_clear(clearing, now + 1, n)
        == if entering.contains(n) { passage_ticks - 1 } else { max(ticks - 1, 0) }
  }

  cleared = copy clearing[now % history]
  clearing[(now + Int(passage_ticks) - 1) % history] = entering
  cleared
}

inline fn wide_open_gates(gates: Counts<3>) -> LockSet {
  claim every n: Int { result.contains(n) == (gates.value(n) >= wide_open) }

  gates.digits[1].among(gates.digits[2])
}

inline fn full_chambers(aboard: Counts<2>) -> LockSet {
  claim every n: Int { result.contains(n) == (aboard.value(n) >= capacity) }

  aboard.digits[0].among(aboard.digits[1])
}

// The locks whose chambers have boats in them that are going this way.
pub inline fn PackedCanal.carrying(self, heading: Heading) -> LockSet {
  claim every n in 0..@lock_count {
    result.contains(n) == (@works(n).aboard > 0 and @works(n).is_bound_up() == (heading is :up))
  }

  bound_up = @upper.toggled(@loading)
  occupied = @aboard.above_zero()
  if heading is :up { occupied.among(bound_up) } else { occupied.minus(bound_up) }
}

// The locks that the boats inside have yet to come out of, added up.
pub simd fn PackedCanal.passages_left(self) -> Int {
  var passages = 0
  @going_down.with_boats().for_each(lock => {
    passages += (@lock_count - lock) * @going_down.boats_at(lock)
  })

  @going_up.with_boats().for_each(lock => passages += (lock + 1) * @going_up.boats_at(lock))
  @carrying(:down).for_each(lock => passages += (@lock_count - lock) * @aboard.at(lock))
  @carrying(:up).for_each(lock => passages += (lock + 1) * @aboard.at(lock))
  passages
}
